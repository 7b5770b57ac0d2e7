// How each stage of a challenge is labeled, and where it's listed.
import ../../src/inbox { Stage }

pub table Group | title: Str {
  to_answer     | "Waiting for your answer"
  sent          | "Waiting for their answer"
  ended         | "Ended"
}

pub table group_of(stage: Stage) -> Group {
  :to_answer => :to_answer
  :sent      => :sent
  else       => :ended
}

table label(stage: Stage) -> Str {
  :to_answer => "Your move"
  :sent      => "Sent"
  :expired   => "Expired"
  :lapsed    => "Lapsed"
}

table tone(stage: Stage) -> Literal {
  :to_answer => "warning"
  :sent      => "primary"
  else       => ""
}

pub view StageBadge(stage: Stage) { <span class="badge {tone(stage)}">{label(stage)}</span> }
