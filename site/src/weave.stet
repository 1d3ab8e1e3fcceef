// A picture of a tale's threads. Each loops from the passage that opened it to the one that
// resolved it.
import ../../src/tales { Thread }
import ./story_parts { thread_color }

// These are in the drawing's own units, where the passages lie along y = 0.
const spacing = 60
const radius = 14

// On paper, a longer tale's circles are too small to hold numbers, so a few go underneath.
const max_roomy_length = 12

pub view Weave(length: Int, threads: List<Thread>) {
  <figure>
    <figcaption class="eyebrow">"How the threads ran"</figcaption>
    <Loops length={length} threads={threads}/>
    <ul>
      for thread in threads {
        <li class={thread_color(thread.opened_in)}>
          <strong>{thread.text}</strong>
          <small>
            "From " <a href="#passage-{thread.opened_in}">"passage {thread.opened_in}"</a>
            " to " <a href="#passage-{thread.resolved_in}">"passage {thread.resolved_in}"</a>
          </small>
        </li>
      }
    </ul>
  </figure>
}

// The drawing by itself, which screen readers skip.
pub view Loops(length: Int, threads: List<Thread>) {
  live top = (threads.map(height_of).max() else 0) + radius

  <div class="loom">
    <svg
      viewBox="0 {-@top} {length * spacing} {@top + radius + 2}"
      class.crowded={length > max_roomy_length}
      style.--length="{length}"
      aria-hidden="true"
    >
      <line x1={center_of(1)} x2={center_of(length)}/>
      for thread in threads {
        <path class={thread_color(thread.opened_in)} d={loop_of(thread)}/>
      }
      for number in 1..=length {
        <circle cx={center_of(number)} r={radius}/>
        <text x={center_of(number)} class.landmark={is_landmark(number, length)}>"{number}"</text>
      }
    </svg>
  </div>
}

fn center_of(number: Int) -> Int { number * spacing - spacing / 2 }

// The two ends, and every fifth passage that isn't next to one.
fn is_landmark(number: Int, length: Int) -> Bool {
  number == 1 or number == length or (number % 5 == 0 and number + 1 < length)
}

// A longer thread rises higher, so that it clears those inside it.
fn height_of(thread: Thread) -> Int { 26 + 14 * (thread.resolved_in - thread.opened_in) }

fn loop_of(thread: Thread) -> Text {
  (start, end) = (center_of(thread.opened_in), center_of(thread.resolved_in))
  "M {start} 0 A {(end - start) / 2} {height_of(thread)} 0 0 1 {end} 0"
}
