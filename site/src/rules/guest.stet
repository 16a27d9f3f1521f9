// The people who visit. The same ones come every day, so that two layouts can be compared.
import ./journey { Journey, Temperament }

const names: List<Text> = [
  "Mabel", "Otis", "Priya", "Gus", "Wren", "Tomasz", "Ines", "Kofi", "Dot", "Hiro", "Beatrix",
  "Sal", "Noor", "Clive", "Juno", "Mateo", "Edie", "Ravi", "Olga", "Barney", "Lupe", "Fergus",
  "Yara", "Abe", "Thandi", "Nils", "Pia", "Desmond", "Mei", "Rufus", "Zelda", "Ike",
]

pub type Status = expected | turned_away | waiting | riding | finished

pub data Guest { key number: Size, name: Text, status: Status = :expected, journey: Journey }

pub fn roster(count: Size) -> List<Guest> {
  claim result.size == count
  claim every number, guest in result {
    guest.number == number and guest.status == :expected and guest.journey.beats.is_empty()
  }

  List.filled_by(count, number => Guest {
    number,
    name: names[number % names.size],
    journey: Journey(Temperament.all[number % Temperament.all.size]),
  })
}

pub spec fn Guest.has_boarded(self) -> Bool { @status is (:riding | :finished) }

// Only someone who has been on the ride can compare it with the queue.
pub fn Guest.is_fan(self) -> Bool { @status == :finished and @journey.prefers_queue() }
