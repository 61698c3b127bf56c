// The list of what's still wrong, by problem or by awning.
import browser
import icons { Icon }
import json { Json }
import storage
import ./checklist
import ./game
import ./names
import ./rules/inspection { Fault }
import ./spotlight
import ./stalls { Owners }
import ./topics { Topic, faults_about }

table Listing | label: Str {
  by_problem  | "By problem"
  by_awning   | "By awning"
}

Listing is Json

live listing = storage.slot("awnings-list", Listing.by_problem)

// The room that's left between an awning's section and the edge of the list's box, in pixels.
const scroll_margin = 6.0

task reveal_selected {
  restart on game.selections

  await next_draw()
  if game.selections > 0 and @listing.value == :by_awning {
    scroll_list_to(".of-awning:has([aria-pressed=true])")
  }
}

// Shows all of a section, or else its top. `scroll_into_view` would move the page as well. Where
// the list doesn't scroll in its own box, this does nothing.
fn scroll_list_to(selector: Str) {
  pane = document.element("div.findings-pane")
  box = pane.get_bounding_client_rect()
  section = document.element(selector).get_bounding_client_rect()

  // A short window cuts off some of the box.
  top = max(box.top, 0.0) + scroll_margin
  bottom = min(box.bottom, F64(Window.size().1)) - scroll_margin
  pane.scroll_by(top: min(section.top - top, max(section.bottom - bottom, 0.0)))
}

pub view Report() {
  <div class="report">
    <ListChoice/>
    match @listing.value {
      :by_problem => for topic in Topic.all { <Findings topic={topic}/> }
      :by_awning => <ByAwning/>
    }
  </div>
}

// These are buttons, since radio buttons and tabs would take the arrow keys, which nudge awnings.
pub view ListChoice() {
  <div class="segmented" role="group" aria-label="List">
    for choice in Listing.all {
      <button aria-pressed={@listing.value == choice} on.click={@listing.set(choice)}>
        {choice.label}
      </button>
    }
  </div>
}

view Findings(topic: Topic) {
  live faults = faults_about(topic, game.faults)

  <section
    class="findings topic-{topic.name}"
    class.clear={@faults.is_empty()}
    aria-label={topic.title}
  >
    <h3>
      match topic {
        :shade => <Icon name={icons.sun}/>
        :clearance => <Icon name={icons.train_front}/>
        :rigging => <Icon name={icons.wrench}/>
      }
      {topic.title}
      <Tally count={@faults.size} is_clear={@faults.is_empty()}/>
    </h3>
    if @faults.is_empty() {
      <p>{topic.all_clear}</p>
    } else {
      <Lines topic={topic} faults={@faults}/>
    }
  </section>
}

view ByAwning() {
  live keepers = stalls.keepers(game.market)

  for i in 0..game.plan.size { <AwningFindings awning={i} keepers={@keepers}/> }
}

view AwningFindings(awning: Size, keepers: [Owners]) {
  live title = names.awning_title(game.market, awning)
  live faults = checklist.faults_under(awning, keepers, game.faults)
  live is_ready = checklist.is_ready(awning, keepers, game.faults)

  <section
    class="findings of-awning tint-{names.color_of(awning).name}"
    class.clear={@is_ready}
    aria-label={@title}
  >
    <h3>
      <button class="plain" aria-pressed={game.selected == awning} on.click={game.select(awning)}>
        {@title}
      </button>
      <Tally count={@faults.size} is_clear={@is_ready}/>
    </h3>
    if @is_ready { <p>"Ready for the train."</p> }
    for topic in Topic.all {
      listed = faults_about(topic, @faults)
      if not listed.is_empty() {
        <div class="topic-{topic.name}"><Lines topic={topic} faults={listed}/></div>
      }
    }
    for earlier in 0..awning {
      shared = checklist.shared_count(awning, earlier, keepers, game.faults)
      if shared > 0 {
        <p>
          "Shares {shared.with_noun("problem")}, listed under "
          "{names.awning_title(game.market, earlier)}."
        </p>
      }
    }
  </section>
}

view Tally(count: Size, is_clear: Bool) {
  <span class="tally">
    if is_clear { <Icon name={icons.check}/> } else { "{count}" }
  </span>
}

view Lines(topic: Topic, faults: [Fault]) {
  if topic == :shade { <p>"These are in the sun:"</p> }
  <ul>
    for fault in faults key fault { <Line fault={fault}/> }
  </ul>
}

view Line(fault: Fault) {
  task forget_spotlight {
    on_exit(() => spotlight.line_removed(fault))
    await until false
  }

  <li
    on.pointerenter={spotlight.line_entered(fault, event)}
    on.pointerleave={spotlight.line_left()}
  >
    <button
      class="plain"
      on.click={spotlight.line_clicked(fault)}
      on.focus={spotlight.line_focused(fault)}
      on.blur={spotlight.line_blurred()}
    >
      {names.describe(game.market, fault)}
    </button>
  </li>
}
