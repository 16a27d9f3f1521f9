import ./rules/railings
import ./rules/venue { Venue }
import ./scene/diorama { Diorama }
import ./scene/iso
import ./scene/rides

view Page() {
  <main>
    <h1>"The Queue Is the Ride"</h1>
    <svg viewBox="0 0 {iso.width} {iso.height}" role="img" aria-label="The park">
      <Diorama line={railings.join(Venue.green.starter())}>
        view ride(cell) {
          <rides.Ride venue={:green} cell={cell} progress={0.0}>
            view rider(_) {}
          </rides.Ride>
        }
      </Diorama>
    </svg>
  </main>
}
