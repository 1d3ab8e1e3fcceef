// The button with which a moderator starts a story, and the form that it opens.
import icons { Icon }
import widgets/dialog
import widgets/toasts
import ../../src/moderation
import ../../src/story { Pace }
import ./layout { Field }

pub view StartStory() {
  var is_open = false

  <button class="primary" on.click={@is_open = true}>
    <Icon name={icons.plus}/>"Start a story"
  </button>
  if @is_open {
    <dialog.Dialog aria-label="A new story" on.close={@is_open = false}>
      <StoryForm on.close={@is_open = false}/>
    </dialog.Dialog>
  }
}

view StoryForm(on.close) {
  <form
    on.submit={
      _ = await Server.moderation.start(form)
      toasts.show("The story is waiting for its first writer.", kind: :success)
      on.close()
    }
  >
    <h2>"A new story"</h2>
    <Field label="Title" name="title" required autofocus autocomplete="off"/>
    <Field label="Passages" name="length" inputmode="numeric" value="8" required/>
    <label>
      "Time for a turn"
      <select name="pace" value="steady">
        for pace in Pace.all { <option value={pace.name}>{pace.label}</option> }
      </select>
    </label>
    <p class="muted">
      "The title is all that the first writer has to go on. None of this can be changed later."
    </p>
    <footer>
      <button type="button" on.click={on.close()}>"Cancel"</button>
      <button class="primary">"Start"</button>
    </footer>
  </form>
}
