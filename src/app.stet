// A sitting at the game: the trip in hand, whether it's running, and the best scores so far.
import ./driver { Choice, choice_after }
import ./hand { Move }
import ./trip { Trip, is_one_move_later, is_one_tick_later }

pub type Phase = title | driving | paused | arrived

pub type App {
  pub readonly seed: Int,
  pub readonly next_choice: Choice,
  pub readonly trip: Trip,
  pub readonly phase: Phase = :title,
  pub readonly best_scores: Map<Choice, Int> = Map(),  // of the trips that were finished
}
  // The results show exactly when the car has stopped, and then that trip counts toward the best.
  claim (@phase is :arrived) == @trip.is_over()
  claim if @phase is :arrived { @best_score(@trip.car.choice) >= @trip.card.total() }

  // The title shows the very trip that will start.
  claim if @phase is :title { @trip == Trip.new(@seed, @next_choice) }

pub fn App.best_score(self, choice: Choice) -> Int { @best_scores.get(choice) else 0 }

pub fn App.new(seed: Int, choice: Choice) -> App {
  claim result.seed == seed and result.phase is :title
  claim every other: Choice { result.best_score(other) == 0 }
  claim result.next_choice == choice and result.trip == Trip.new(seed, choice)

  App { seed, next_choice: choice, trip: Trip.new(seed, choice) }
}

// Sets off from the title, or carries on after a pause.
pub fn App.resume(edit self) {
  claim @phase == if old @phase == :arrived { Phase.arrived } else { Phase.driving }
  claim @trip == old @trip and @seed == old @seed and @best_scores == old @best_scores
  claim @next_choice == old @next_choice

  if @phase is :title | :paused { @phase = :driving }
}

pub fn App.pause(edit self) {
  claim @phase == if old @phase == :driving { Phase.paused } else { old @phase }
  claim @trip == old @trip and @seed == old @seed and @best_scores == old @best_scores
  claim @next_choice == old @next_choice

  if @phase is :driving { @phase = :paused }
}

// Moves the choice for the next trip on, if no trip is under way.
pub fn App.change_driver(edit self) {
  claim @next_choice
    == if @phase is :title | :arrived { choice_after(old @next_choice) } else { old @next_choice }
  claim @phase == old @phase and @seed == old @seed and @best_scores == old @best_scores

  // A trip that has set off keeps its choice, even once it's over.
  claim if @phase is not :title { @trip == old @trip }

  match @phase {
    :title => {
      @next_choice = choice_after(@next_choice)
      @trip = Trip.new(@seed, @next_choice)
    }
    :arrived => @next_choice = choice_after(@next_choice)
    :driving | :paused => {}
  }
}

pub fn App.start_trip(edit self, seed: Int) {
  claim @seed == seed and @phase is :driving and @best_scores == old @best_scores
  claim @next_choice == old @next_choice

  // It's the road that the results will name, and nothing is left of the last trip.
  claim @trip == Trip.new(seed, @next_choice)
  claim @trip.card.total() == 0

  self = App { ..self, seed, trip: Trip.new(seed, @next_choice), phase: :driving }
}

pub fn App.steer(edit self, move: Move) {
  // The player controls only the tilt.
  claim @trip.hand.height == old @trip.hand.height and @trip.hand.climb == old @trip.hand.climb
  claim @trip.car == old @trip.car and @trip.road == old @trip.road
  claim @trip.card.total() == (old @trip).card.total()
  claim @phase == old @phase and @seed == old @seed and @best_scores == old @best_scores
  claim @next_choice == old @next_choice

  // A key always works on a running trip, and only there.
  claim if @phase is :driving {
    is_one_move_later(old @trip, @trip, move)
  } else {
    @trip == old @trip
  }

  if @phase is :driving { @trip.steer(move) }
}

pub fn App.tick(edit self) {
  spec is_running = old @phase == :driving
  claim if is_running { is_one_tick_later(old @trip, @trip) } else { @trip == old @trip }

  claim @phase == if is_running and @trip.is_over() { Phase.arrived } else { old @phase }
  claim @seed == old @seed and @next_choice == old @next_choice

  // A finished trip counts toward the best for its own choice, and for no other.
  claim @trip.car.choice == old @trip.car.choice
  claim every choice: Choice {
    @best_score(choice)
      == if is_running and @trip.is_over() and choice == @trip.car.choice {
        max((old self).best_score(choice), @trip.card.total())
      } else {
        (old self).best_score(choice)
      }
  }

  if @phase is not :driving { return }
  @trip.tick()
  if @trip.is_over() {
    @phase = :arrived
    edit best = @best_scores.get_or_insert(@trip.car.choice, 0)
    best = max(best, @trip.card.total())
  }
}
