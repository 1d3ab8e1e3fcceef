// The pieces that show where a story stands, wherever it's listed.
import icons { Icon }
import locale
import router
import widgets/relative_time { RelativeTime }
import ../../src/stories { Summary }
import ../../src/turns

// A stitch for each passage, sewn if it has been written.
pub view Stitches(story: Summary) {
  <div class="stitches" aria-hidden="true">
    for index in 0..story.length {
      <span
        class.sewn={index < story.written}
        class.sewing={index == story.written and story.holder is not none}
      ></span>
    }
  </div>
}

pub view Facts(story: Summary) {
  <p class="facts">
    <span>"{story.written} of {story.length} passages"</span>
    <span>
      <Icon name={icons.spool}/>{story.open_threads.with_noun("open thread", "open threads")}
    </span>
    <span><Icon name={icons.hourglass}/>"{story.pace.label} a turn"</span>
  </p>
}

pub view Standing(story: Summary) {
  <p class="standing">
    match (story.claim_refusal, story.holder, story.last_author) {
      (some(:already_yours), _, _) => "It's your turn."
      (some(:has_peeked), _, _) => "You've read a reported passage, so you can't claim this story."
      (
        some(:seen_too_much),
        _,
        _,
      ) => "You've missed too many turns. A moderator can let you back in."
      (some(:held), some(holder), _) => "{holder.name} is writing passage {story.written + 1}."
      (some(:wrote_last), some(holder), _) => "{holder.name} is following on from you."
      (some(:wrote_last), none, _) => "You wrote the last passage, so it's someone else's turn."
      (_, some(holder), _) => "{holder.name} has run out of time, so it can be taken over."
      (_, none, some(author)) => {
        "{author} passed it on " <HowLongAgo at={story.last_written_at}/> "."
      }
      (_, none, none) => "A blank page, waiting for its first line."
    }
  </p>
}

// RelativeTime says "now" for the first minute, which doesn't fit in a sentence about the past.
view HowLongAgo(at: Moment) {
  var now = Clock.now()
  live is_recent = @now < at + 1m

  task tick {
    run while @is_recent

    loop {
      await sleep(1s)
      @now = Clock.now()
    }
  }

  if @is_recent {
    <time datetime="{at}" title={locale.date_time(at)}>"just now"</time>
  } else {
    <RelativeTime at={at} is_past={true}/>
  }
}

// Draws nothing unless the server would let the user claim the story.
pub view ClaimButton(story: Summary, is_primary: Bool = false) {
  if story.claim_refusal is none {
    <button
      class.primary={is_primary}
      aria-label="Claim {story.title}"
      on.click={
        await Server.turns.claim_story(story.id)
        router.push("/stories/{story.id}")
      }
    >
      <Icon name={icons.feather}/>"Claim"
    </button>
  }
}

// Threads take six colors in turn, by the number of the passage that opened them.
pub fn thread_color(opened_in: Int) -> HtmlName { "yarn-{opened_in % 6}" }

pub const struck_notice = "Struck by a moderator"
