// The headings that faults are listed under, in the order that the page shows them.
import ./rules/inspection { Fault }

// `all_clear` is what a heading says when there's nothing under it.
pub table Topic | title: Str | all_clear: Str {
  shade         | "Open"     | "Every basket is in the shade."
  clearance     | "Folded"   | "Nothing collides."
  rigging       | "Rigging"  | "Every awning is hinged, and on its post."
}

table topic_of(fault: Fault) -> Topic {
  :unshaded(_)                                       => :shade
  :on_track(_) or :on_lamppost(_, _) or :clash(_, _) => :clearance
  :off_post(_) or :unhinged(_)                       => :rigging
}

pub fn faults_about(topic: Topic, faults: Set<Fault>) -> List<Fault> {
  // Each fault is listed under its own heading and no other, however many there are.
  claim every fault: Fault {
    result.has(fault) == (faults.has(fault) and topic_of(fault) == topic)
  }

  // None is listed twice.
  claim every i in 0..result.size {
    every j in 0..i { result[i] != result[j] }
  }

  faults.keys().filter(fault => topic_of(fault) == topic)
}
