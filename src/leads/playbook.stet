// Everything that a sales team decides, and how it's read from JSON.
import json { Json }
import unicode
import ./bands { Bands, Points }
import ./fade { Fade }
import ./outreach { Rest, RestDays, Rests }
import ./profile { Profile }

pub type Cap = Int where it >= 1

// What each occurrence of something earns. With a cap, only that many of the newest count.
pub data Reward { points: Points, fade: Fade, max_count: Cap? = none }

// Says that the cap allows this many points in all.
pub spec fn Reward.allows(self, total: Int) -> Bool {
  if @max_count is some(cap) { total <= cap * @points } else { true }
}

// An action that `wakes` puts a resting company back on the call list.
pub data Action { name: Text, reward: Reward, wakes: Bool = false }

// Actions are matched whatever their case, so "demo" beside "Demo" would give one action two caps.
pub type Actions = List<Action> where has_distinct_names(it), "two actions have the same name"

fn has_distinct_names(actions: [Action]) -> Bool {
  claim result == actions.all_distinct(action => unicode.name_key(action.name))

  Map.of(actions, action => (unicode.name_key(action.name), ())).size == actions.size
}

pub data Playbook {
  bands: Bands,
  profile: Profile,
  actions: Actions,
  extra_roles: Reward? = none,  // for each job role that shows interest, after the first
  rests: Rests = [],
}

// Returns the position of the action with this name, ignoring case and outer spaces.
pub fn Playbook.find_action(self, name: Str) -> Size? {
  claim if result is some(found) { found < @actions.size }
  claim every position, action in @actions {
    (result == position) == (unicode.name_key(action.name) == unicode.name_key(name))
  }

  key = unicode.name_key(name)
  @actions.find_where(action => unicode.name_key(action.name) == key)
}

// Returns each action's position by its `name_key`, for a caller with many names to find.
internal fn Playbook.action_positions(self) -> Map<Text, Size> {
  claim @is_indexed_by(result)

  var positions = Map<Text, Size>()
  for position, action in @actions { positions[unicode.name_key(action.name)] = position }
  positions
}

internal spec fn Playbook.is_indexed_by(self, positions: Map<Text, Size>) -> Bool {
  (every position, action in @actions { positions.get(unicode.name_key(action.name)) == position })
    and every key, position in positions {
      position < @actions.size and unicode.name_key(@actions[position].name) == key
    }
}

// Says that the action at this position wakes a resting company.
internal fn Playbook.wakes_on(self, action: Size) -> Bool { @actions.get(action)?.wakes == true }

// Returns each rest's length by the `name_key` of its outcome.
internal fn Playbook.rest_days(self) -> Map<Text, RestDays> {
  claim @has_rest_days(result)

  Map.of(@rests, rest => (unicode.name_key(rest.outcome), rest.days))
}

internal spec fn Playbook.has_rest_days(self, rest_days: Map<Text, RestDays>) -> Bool {
  (every rest in @rests { rest_days.has(unicode.name_key(rest.outcome)) })
    and every key, days in rest_days {
      any rest in @rests { unicode.name_key(rest.outcome) == key and rest.days == days }
    }
}

pub type BadPlaybook =
  | unknown_fade(Text)
  | repeated_action(Text)
  | unknown_wake_action(Text)
  | bad_outcome(Text)

BadPlaybook is Shown {
  fn text(self) -> Text {
    match self {
      :unknown_fade(name) => "there's no table \"{name}\" in fades"
      :repeated_action(name) => "the action \"{name}\" is listed twice"
      :unknown_wake_action(name) => "wake_on has \"{name}\", which isn't in actions"
      :bad_outcome(name) if unicode.name_key(name).is_empty() => "an outcome needs a name"
      :bad_outcome(name) => "the outcome \"{name}\" is built in, or is listed twice"
    }
  }
}

// In JSON, each fade table is written once, and rewards name it.
data PlaybookFile is Json {
  bands: Bands,
  profile: Profile,
  fades: Map<Text, Fade>,
  actions: Map<Text, RewardEntry>,
  extra_roles: RewardEntry? = none,
  outreach: OutreachEntry = OutreachEntry {},
}

data RewardEntry is Json { points: Points, fade: Text, max_count: Cap? = none }
data OutreachEntry is Json { rest_days: Map<Text, RestDays> = Map(), wake_on: List<Text> = [] }

// Unknown fields are refused, so that a misspelled cap can't go unnoticed.
pub fn Playbook.from_json(source: [u8]) -> Playbook fails json.Error | BadPlaybook {
  file = json.decode_strict<PlaybookFile>(source)
  waking_keys = Set.of(file.outreach.wake_on.map(name => unicode.name_key(name)))
  var actions = List<Action>(), keys = Set<Text>()
  for name, entry in file.actions {
    key = unicode.name_key(name)
    if not keys.add(key) { fail BadPlaybook.repeated_action(name) }
    actions.push(Action { name, reward: file.reward(entry), wakes: waking_keys.has(key) })
  }

  for name in file.outreach.wake_on {
    if not keys.has(unicode.name_key(name)) { fail BadPlaybook.unknown_wake_action(name) }
  }

  extra_roles: Reward? = if file.extra_roles is some(entry) { file.reward(entry) } else { none }
  rests = file.outreach.rest_days.map((outcome, days) => Rest { outcome, days })
  if outreach.find_bad_outcome(rests) is some(name) { fail BadPlaybook.bad_outcome(name) }
  Playbook { bands: file.bands, profile: file.profile, actions, extra_roles, rests }
}

fn PlaybookFile.reward(self, entry: RewardEntry) -> Reward {
  fade = @fades.get(entry.fade) else fail BadPlaybook.unknown_fade(entry.fade)
  Reward { points: entry.points, fade, max_count: entry.max_count }
}
