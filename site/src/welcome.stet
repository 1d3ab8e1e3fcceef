// What a visitor sees: how the game goes, and a way in.
import ../../src/tales { Thread }
import ./sign_in { SignInForm }
import ./story_parts { thread_color }
import ./weave { Loops }

const example_threads: List<Thread> = [
  Thread { opened_in: 1, resolved_in: 6, text: "The missing key" },
  Thread { opened_in: 2, resolved_in: 4, text: "The dog in a captain's cap" },
  Thread { opened_in: 3, resolved_in: 7, text: "Forty extra loaves" },
]

pub view Welcome() {
  <main class="flow">
    <div class="hero">
      <div class="stack">
        <h1>"Loose Ends Relay"</h1>
        <p class="prose">
          "Write a story together, a passage at a time, with nobody knowing the whole of it. Just don't leave any thread hanging."
        </p>
        <Loops length={7} threads={example_threads}/>
        <p class="row threads">
          for thread in example_threads {
            <span class={thread_color(thread.opened_in)}>{thread.text}</span>
          }
        </p>
      </div>
      <SignInForm/>
    </div>
    <HowToPlay/>
  </main>
}

pub view HowToPlay() {
  <section>
    <h2>"How it's played"</h2>
    <ol>
      <li>
        <strong>"Claim a story"</strong>
        "It's yours alone for a while. You see only its last passage and its open threads."
      </li>
      <li>
        <strong>"Write what happens next"</strong>
        "You may open one thread, such as a missing key, and resolve one. Then it's someone else's turn."
      </li>
      <li>
        <strong>"Tie up the loose ends"</strong>
        "Once there are as many open threads as passages left, each writer has to resolve the oldest."
      </li>
      <li>
        <strong>"Unfold the tale"</strong>
        "After the last passage, everyone who wrote one gets to read it all."
      </li>
    </ol>
  </section>
}
