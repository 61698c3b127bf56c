// The list of what's still wrong, in each of the two arrangements.
import icons { Icon }
import ./game
import ./names
import ./topics { Topic, faults_about }

pub view Report() {
  <div class="report">
    for topic in Topic.all { <Findings topic={topic}/> }
  </div>
}

view Findings(topic: Topic) {
  live faults = faults_about(topic, game.faults)

  <section
    class="findings topic-{topic.name}"
    class.clear={@faults.is_empty()}
    aria-label={topic.title}
  >
    <h3>
      match topic {
        :shade => <Icon name={icons.sun}/>
        :clearance => <Icon name={icons.train_front}/>
        :rigging => <Icon name={icons.wrench}/>
      }
      {topic.title}
      <span class="tally">
        if @faults.is_empty() { <Icon name={icons.check}/> } else { "{@faults.size}" }
      </span>
    </h3>
    if @faults.is_empty() {
      <p>{topic.all_clear}</p>
    } else {
      if topic == :shade { <p>"These are in the sun:"</p> }
      <ul>
        for fault in @faults key fault {
          <li on.pointerenter={game.shine_on(fault)} on.pointerleave={game.shine_on(none)}>
            <button
              class="plain"
              on.click={game.shine_on(fault)}
              on.focus={game.shine_on(fault)}
              on.blur={game.shine_on(none)}
            >
              {names.describe(game.market, fault)}
            </button>
          </li>
        }
      </ul>
    }
  </section>
}
