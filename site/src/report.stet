// The list of what's still wrong, in each of the two arrangements.
import icons { Icon }
import ./game
import ./names
import ./rules/inspection { Fault }

type Topic = rigging | shade | clearance

table topic_of(fault: Fault) -> Topic {
  :off_post(_) or :unhinged(_) => :rigging
  :unshaded(_)                 => :shade
  else                         => :clearance
}

pub view Report() {
  <div class="report">
    <Findings topic={:shade} title="Open" all_clear="Every basket is in the shade.">
      <Icon name={icons.sun}/>
    </Findings>
    <Findings topic={:clearance} title="Folded" all_clear="Nothing collides.">
      <Icon name={icons.train_front}/>
    </Findings>
    <Findings topic={:rigging} title="Rigging" all_clear="Every awning is hinged, and on its post.">
      <Icon name={icons.wrench}/>
    </Findings>
  </div>
}

view Findings(topic: Topic, title: Str, all_clear: Str, children: view()) {
  live faults = faults_about(topic)

  <section class="findings topic-{topic.name}" class.clear={@faults.is_empty()} aria-label={title}>
    <h3>
      children()
      {title}
      <span class="tally">
        if @faults.is_empty() { <Icon name={icons.check}/> } else { "{@faults.size}" }
      </span>
    </h3>
    if @faults.is_empty() {
      <p>{all_clear}</p>
    } else {
      if topic == :shade { <p>"These are in the sun:"</p> }
      <ul>
        for fault in @faults key fault {
          <li on.pointerenter={game.shine_on(fault)} on.pointerleave={game.shine_on(none)}>
            {names.describe(game.market, fault)}
          </li>
        }
      </ul>
    }
  </section>
}

fn faults_about(topic: Topic) -> List<Fault> {
  var listed = List<Fault>()
  for fault in game.faults {
    if topic_of(fault) == topic { listed.push(fault) }
  }

  listed
}
