// A sitting at the game: the trip in hand, whether it's running, and the best score so far.
import ./hand { Move }
import ./trip { Trip }

pub type Phase = title | driving | paused | arrived

pub type App {
  pub readonly seed: Int,
  pub readonly trip: Trip,
  pub readonly phase: Phase = :title,
  pub readonly best_score: Int = 0,  // of the trips that were finished
}

pub fn App.new(seed: Int) -> App { App { seed, trip: Trip.new(seed) } }

// Sets off from the title, or carries on after a pause.
pub fn App.resume(edit self) {
  if @phase is :title | :paused { @phase = :driving }
}

pub fn App.pause(edit self) {
  if @phase is :driving { @phase = :paused }
}

pub fn App.start_trip(edit self, seed: Int) {
  self = App { seed, trip: Trip.new(seed), phase: :driving, best_score: @best_score }
}

pub fn App.steer(edit self, move: Move) {
  // The player controls only the tilt.
  claim @trip.hand.height == old @trip.hand.height and @trip.hand.climb == old @trip.hand.climb
  claim @trip.car == old @trip.car and @trip.card == old @trip.card

  if @phase is :driving { @trip.steer(move) }
}

// A terminal that's too small to show the road pauses the trip.
pub fn App.tick(edit self, is_road_visible: Bool) {
  claim if old @phase != :driving or not is_road_visible { @trip == old @trip }

  if not is_road_visible { @pause() }
  if @phase is not :driving { return }
  @trip.tick()
  if @trip.is_over() {
    @phase = :arrived
    @best_score = max(@best_score, @trip.card.total())
  }
}
