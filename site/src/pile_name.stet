// The field in which a pile is named. The name is saved after a second's pause in the typing, or
// when the field is left, but not both, since saving it again could undo another device's.
import ../../share/card_sort { Pile, PileName, Sort, tidy }
import ../../src/sorting

// What has become of the name that was last typed, until the field is left. `was` is the name that
// the server had when the save failed.
type Typing =
  | idle
  | unsent(name: PileName)
  | sent(name: PileName)
  | failed(name: PileName, was: PileName)

// `saved` is the sort without the steps that are on their way to the server.
pub view PileNameField(study_id: Text, saved: Sort, pile: Pile, number: Int) {
  var typing = Typing.idle

  // Saving trims a name that may be half typed, so the field goes on showing what was sent, unless
  // the pile is renamed elsewhere.
  live shown = match @typing {
    :unsent(name) | :failed(name, _) => name
    :sent(name) if tidy(name) == pile.name => name
    else => pile.name
  }

  action send_at_a_pause(name: PileName) {
    restart if running

    @typing = :unsent(name)
    await sleep(1s)
    send(name)
  }

  // This is apart from the pause, so that more typing doesn't stop a save that has begun.
  action send(name: PileName) {
    overlap if running

    @typing = :sent(name)
    await Server.sorting.arrange(study_id, :rename(pile.id, name)) catch failure {
      was = saved.piles.first_where(it => it.id == pile.id)?.name else ""
      if @typing.name() == name { @typing = :failed(name, was) }
      fail failure
    }
  }

  fn leave() {
    send_at_a_pause.stop()
    match replace(edit @typing, :idle) {
      :unsent(name) => Server.sorting.arrange(study_id, :rename(pile.id, name))
      :failed(name, was) => Server.sorting.arrange(study_id, :rename_from(pile.id, was, name))
      :idle | :sent(_) => {}
    }
  }

  <input
    aria-label="Name of pile {number}"
    placeholder="Name pile {number}"
    maxlength="60"
    autocomplete="off"
    data-never-store=""
    value={@shown}
    on.input={send_at_a_pause(value)}
    on.change={leave()}
    on.blur={leave()}
  />
}

fn Typing.name(self) -> PileName? {
  match self {
    :unsent(name) | :sent(name) | :failed(name, _) => name
    :idle => none
  }
}
