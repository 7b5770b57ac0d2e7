// How each stage of a challenge is labeled, and where it's listed.
import ../../src/inbox { Stage }

pub table Group | title: Str {
  to_answer     | "Waiting for your answer"
  upcoming      | "Games to play"
  sent          | "Waiting for their answer"
  ended         | "Ended"
}

pub table group_of(stage: Stage) -> Group {
  :to_answer => :to_answer
  :sent      => :sent
  :accepted  => :upcoming
  else       => :ended
}

pub fn is_live(stage: Stage) -> Bool { group_of(stage) != :ended }

table label(stage: Stage) -> Str {
  :to_answer  => "Your move"
  :sent       => "Sent"
  :accepted   => "Game on"
  :declined   => "Declined"
  :withdrawn  => "Withdrawn"
  :called_off => "Called off"
  :played     => "Played"
  :expired    => "Expired"
  :lapsed     => "Lapsed"
}

table tone(stage: Stage) -> Literal {
  :to_answer => "warning"
  :sent      => "primary"
  :accepted  => "success"
  else       => ""
}

pub view StageBadge(stage: Stage) { <span class="badge {tone(stage)}">{label(stage)}</span> }
