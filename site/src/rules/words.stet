// The sentences that the page builds from a rig.
import ./gear { Listener, Node, Place, max_name_length }
import ./names { NameError }
import ./paths { reaches }
import ./report { Feedback, Problem, Report, total_problems }
import ./rig { Rig }
import ./scene { Scene }

pub fn what_it_can_feed(rig: Rig, node: Node) -> Text {
  computer = rig.gear.output_of(node) else panic("a listener feeds nothing")
  if rig.gear.is_mixer_channel(node) {
    "{rig.name(node)} can feed channels and listeners on the {computer.label}, and cables that leave it."
  } else {
    "{rig.name(node)} can feed channels on the {computer.label}."
  }
}

// What a listener's wires are really plugged into.
pub table device_of(listener: Listener) -> Str {
  :you       => "your headphones"
  :teammates => "the chat app's microphone input"
  :viewers   => "the stream's audio track"
  :recording => "the recording's audio track"
}

pub table refusal(error: NameError) -> Text {
  :blank    => "A name can't be blank."
  :too_long => "A name can have up to {max_name_length} characters."
  :taken    => "Something else already has that name."
}

pub fn channel_at(place: Place) -> Text {
  "{if place.is_cable() { "cable to" } else { "channel on" }} the {place.output.label}"
}

pub fn list_of(items: [Text]) -> Text {
  if items.size < 2 { return items.join("") }
  "{items[..items.size - 1].join(", ")} and {items[items.size - 1]}"
}

expect list_of(["a"]) == "a" and list_of(["a", "b", "c"]) == "a, b and c"

pub fn names_of(rig: Rig, nodes: [Node]) -> Text { list_of(nodes.map(node => rig.name(node))) }

table mention(listener: Listener, is_first: Bool) -> Text {
  :recording | true  => "The recording"
  :recording | false => "the recording"
  _          | true  => listener.label
  _          | false => listener.name
}

fn subject(listeners: [Listener]) -> Text {
  list_of(List.filled_by(listeners.size, i => mention(listeners[i], i == 0)))
}

fn object(listeners: [Listener]) -> Text { list_of(listeners.map(it => mention(it, false))) }

// Begins a sentence, as in "Viewers and the recording hear".
fn who_hears(listeners: [Listener]) -> Text {
  "{subject(listeners)} {if listeners is [:recording] { "hears" } else { "hear" }}"
}

pub fn problem_title(rig: Rig, problem: Problem) -> Text {
  sound = rig.name(:sound(problem.id))
  listeners = problem.hearings.map(hearing => hearing.listener)
  who = who_hears(listeners)
  match problem.fault {
    :private_leak => "{who} {sound}, which is private"
    :muted_leak => "Only a mute keeps {sound}, which is private, from {object(listeners)}"
    :echo => "{who} an echo of {sound}"
    :twice if problem.hearings.all(hearing => hearing.paths.size == 2) => "{who} {sound} twice"
    :twice => "{who} {sound} more than once"
    :leak => "{who} {sound}, but shouldn't"
    :silence => "{subject(listeners)} can't hear {sound}"
  }
}

pub fn where_problems_are(rig: Rig, reports: [Report]) -> Text {
  var names = List<Text>()
  for at, scene in rig.scenes {
    if reports[at].problem_count() > 0 { names.push(scene.name) }
  }

  "{total_problems(reports).with_noun("problem", "problems")} to fix in {list_of(names)}"
}

pub fn feedback_title(feedback: Feedback) -> Text {
  if feedback.sounds.is_empty() { return "This loop will howl once a sound gets into it" }
  if feedback.listeners.is_empty() { return "This loop howls, though nobody hears it yet" }
  "{who_hears(feedback.listeners)} a feedback howl"
}

// Explains a silence, unless mutes are all that keep the sound from its listeners.
pub fn how_far_it_gets(rig: Rig, scene: Scene, silence: Problem) -> Text? {
  unwired = silence.hearings.filter(it => it.blocked.is_empty()).map(it => it.listener)
  if unwired.is_empty() { return none }

  reached = rig.gear.nodes().filter(node => reaches(rig.wires, :sound(silence.id), node))
  channels = reached.filter(node => node is :channel(_))
  if channels.is_empty() { return "It isn't plugged into any channel." }
  if reached.any(node => scene.mutes.has(node)) {
    return "Even with every mute off, it wouldn't get to {object(unwired)}."
  }

  "It only passes through {names_of(rig, channels)}."
}

// Returns none if the path or loop is open.
pub fn what_is_muted(rig: Rig, scene: Scene, route: [Node]) -> Text? {
  muted = Set.of(route).keys().filter(node => scene.mutes.has(node))
  if muted.is_empty() { return none }
  "{names_of(rig, muted)} {if muted.size == 1 { "is" } else { "are" }} muted."
}

// Returns none if nothing is.
pub fn what_is_hard_wired(rig: Rig) -> Text? {
  match rig.gear.nodes().filter(node => rig.gear.is_hard_wired(node)) {
    [] => none
    [only] => "{rig.name(only)} is hard-wired, so what it feeds stays as it is."
    nodes => "{names_of(rig, nodes)} are hard-wired, so what they feed stays as it is."
  }
}
