/* The park shrinks to fit a phone, so the pin grows to stay readable. */
@container (width < 36rem) or (height < 24rem) {
  .crowd-mark .pin { scale: 1.7; }
}
