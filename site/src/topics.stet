// The headings that faults are listed under, in the order that the page shows them.
import ./rules/harm { folds_clear, is_soundly_rigged, shades_every_basket }
import ./rules/inspection { Fault }
import ./rules/scene { Scene }

// `all_clear` is what a heading says when there's nothing under it.
pub table Topic | title: Str | all_clear: Str {
  shade         | "Open"     | "Every basket is in the shade."
  clearance     | "Folded"   | "Nothing collides."
  rigging       | "Rigging"  | "Every awning is hinged, and on its post."
}

table topic_of(fault: Fault) -> Topic {
  :unshaded(_)                                       => :shade
  :on_track(_) or :on_lamppost(_, _) or :clash(_, _) => :clearance
  :off_post(_) or :unhinged(_)                       => :rigging
}

pub fn faults_about(topic: Topic, faults: Set<Fault>) -> List<Fault> {
  // Each fault is listed under its own heading and no other, however many there are.
  claim every fault: Fault {
    result.has(fault) == (faults.has(fault) and topic_of(fault) == topic)
  }

  // None is listed twice.
  claim every i in 0..result.size {
    every j in 0..i { result[i] != result[j] }
  }

  faults.keys().filter(fault => topic_of(fault) == topic)
}

// A heading has nothing under it just when its `all_clear` is the truth.
pub proof fn all_clear_is_true(scene: Scene) {
  spec found = inspection.faults(scene)
  claim faults_about(:shade, found).is_empty() == shades_every_basket(scene)
  claim faults_about(:clearance, found).is_empty() == folds_clear(scene)
  claim faults_about(:rigging, found).is_empty() == is_soundly_rigged(scene)

  harm.each_harm_has_its_faults(scene)
}
