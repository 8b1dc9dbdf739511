import ../looking_back
import ../marking
import ../rules/duel { Turn }
import ../session
import ../words

// This is where style.css puts the panel beside the yard.
const is_beside_yard = "(width > 960px)"

// Lists the moves so far, newest first.
pub view Story() {
  duel = session.duel

  // The move that's being shown is left out, so as not to give away how it ends.
  told = duel.turns.size - if session.showing is none { 0 } else { 1 }

  // Marks push the entries down as they arrive. Under the yard, this would scroll the yard away.
  task keep_picked_entry_in_view {
    restart on looking_back.index, marking.shown, marking.is_finished

    index = looking_back.index else return
    if Window.matches_media(is_beside_yard) { Window.scroll_into_view("entry-{index}") }
  }

  <section class="story" aria-labelledby="story-title">
    <h2 id="story-title">"The tale so far"</h2>
    if told == 0 and duel.try_start is none {
      <p>
        "Long ago the sky hung close to the earth. A woman pounding fufu knocked it with her pestle, "
        "again and again, until it drew away. So the people piled up their mortars to reach it, "
        "and came just one short."
      </p>
    } else {
      <div class="moves" role="group" tabindex="0" aria-label="Moves">
        <Entries from={duel.inherited_count()} to={told}/>
        if duel.try_start is some(start) {
          <p class="try-start">"The second try began here"</p>
          <Entries from={0} to={start}/>
        }
      </div>
    }
  </section>
}

view Entries(from: Size, to: Int) {
  if from >= to { return }

  <ol reversed start={to}>
    for index, turn in reverse session.duel.turns key index {
      if from <= index < to { <Entry index={index} turn={turn}/> }
    }
  </ol>
}

view Entry(index: Size, turn: Turn) {
  <li id="entry-{index}" class={turn.player().name}>
    if session.is_over {
      <button
        class="plain entry"
        aria-current={if looking_back.index == index { some("step") } else { none }}
        on.click={looking_back.open_at(index)}
      >
        <Telling turn={turn}/>
        if marking.mark_at(index) is some(mark) {
          " " <em class="mark {mark.name}">{mark.title}</em>
        }
      </button>
    } else {
      <div class="entry-line">
        <Telling turn={turn}/>
        if session.duel.can_go_back_to(index) { <BackButton index={index}/> }
      </div>
    }
  </li>
}

view BackButton(index: Size) {
  <button class="back" aria-label="Back to move {index + 1}" on.click={session.go_back_to(index)}>
    "Back to here"
  </button>
}

view Telling(turn: Turn) {
  <span class="telling">
    for index, sentence in words.entry(session.duel.setup, turn) key index {
      if index > 0 { " " }
      if sentence.is_about_points { <strong>{sentence.text}</strong> } else { "{sentence.text}" }
    }
  </span>
}
