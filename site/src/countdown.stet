import icons { Icon }

// Tells a writer how much of their turn is left, by their device's clock.
pub view Countdown(until: Moment) {
  var now = Clock.now()
  live minutes = (until - @now).ms().ceil_div(60_000)

  task tick {
    loop {
      await sleep(1s)
      @now = Clock.now()
    }
  }

  if @minutes > 0 {
    <p role="timer" class="row" class.warning={@minutes <= 5}>
      <Icon name={icons.hourglass}/>"It's yours for {spell_out(@minutes)}."
    </p>
  } else {
    <p role="timer" class="alert warning">
      "Your time is up. You can still finish, unless another writer takes the story over first."
    </p>
  }
}

fn spell_out(minutes: Int) -> Text {
  if minutes < 120 {
    minutes.with_noun("more minute", "more minutes")
  } else {
    "{minutes / 60} more hours"
  }
}

expect spell_out(1) == "1 more minute"
expect spell_out(119) == "119 more minutes"
expect spell_out(179) == "2 more hours"
