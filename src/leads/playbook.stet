// Everything that a sales team decides, and how it's read from JSON.
import json { Json }
import unicode
import ./bands { Bands, Points, start_of }
import ./fade { Fade }
import ./outreach { Rest, RestDays, Rests }
import ./profile { Profile }

pub type Cap = Int where it >= 1

// What each occurrence of something earns. With a cap, only that many of the newest count.
pub data Reward { points: Points, fade: Fade, max_count: Cap? = none }

// Says that the cap allows this many points in all.
pub spec fn Reward.allows(self, total: Int) -> Bool {
  if @max_count is some(cap) { total <= cap * @points } else { true }
}

pub type FastTrackDays = Int where it >= 1

// For this many days, starting on an activity's date, a company earns whatever extra points bring
// it up to the start of the band with this name.
pub data FastTrack { band: Text, days: FastTrackDays }

// An action that `wakes` puts a resting company back on the call list.
pub data Action { name: Text, reward: Reward, wakes: Bool = false, fast_track: FastTrack? = none }

// Actions are matched whatever their case, so "demo" beside "Demo" would give one action two caps.
// One with a blank name would match every row whose action was left empty.
pub type Actions = List<Action>
  where has_distinct_names(it), "two actions have the same name",
    every action in it { not unicode.name_key(action.name).is_empty() }, "an action needs a name"

fn has_distinct_names(actions: [Action]) -> Bool {
  claim result == actions.all_distinct(action => unicode.name_key(action.name))

  Map.of(actions, action => (unicode.name_key(action.name), ())).size == actions.size
}

pub data Playbook {
  bands: Bands,
  profile: Profile,
  actions: Actions,
  extra_roles: Reward? = none,  // for each job role that shows interest, after the first
  rests: Rests = [],
} where find_unknown_band(bands, actions) is none, "a fast track has an unknown band"

// Returns the first band that a fast track names and that isn't listed.
fn find_unknown_band(bands: Bands, actions: [Action]) -> Text? {
  for action in actions {
    if action.fast_track is some(track) and start_of(bands, track.band) is none {
      return track.band
    }
  }

  none
}

// Returns the position of the action with this name, ignoring case and outer spaces.
pub fn Playbook.find_action(self, name: Str) -> Size? {
  claim if result is some(found) { found < @actions.size }
  claim every position, action in @actions {
    (result == position) == (unicode.name_key(action.name) == unicode.name_key(name))
  }

  key = unicode.name_key(name)
  @actions.find_where(action => unicode.name_key(action.name) == key)
}

// Returns each action's position by its `name_key`, so that many names can be found quickly.
internal fn Playbook.action_positions(self) -> Map<Text, Size> {
  claim @is_indexed_by(result)

  var positions = Map<Text, Size>()
  for position, action in @actions { positions[unicode.name_key(action.name)] = position }
  positions
}

internal spec fn Playbook.is_indexed_by(self, positions: Map<Text, Size>) -> Bool {
  (every position, action in @actions { positions.get(unicode.name_key(action.name)) == position })
    and every key, position in positions {
      position < @actions.size and unicode.name_key(@actions[position].name) == key
    }
}

// Says that the action at this position wakes a resting company.
internal fn Playbook.wakes_on(self, action: Size) -> Bool { @actions.get(action)?.wakes == true }

// Returns each rest's length by the `name_key` of its outcome.
internal fn Playbook.rest_days(self) -> Map<Text, RestDays> {
  claim @has_rest_days(result)

  Map.of(@rests, rest => (unicode.name_key(rest.outcome), rest.days))
}

internal spec fn Playbook.has_rest_days(self, rest_days: Map<Text, RestDays>) -> Bool {
  (every rest in @rests { rest_days.has(unicode.name_key(rest.outcome)) })
    and every key, days in rest_days {
      any rest in @rests { unicode.name_key(rest.outcome) == key and rest.days == days }
    }
}

pub type BadPlaybook =
  | unknown_fade(Text)
  | blank_action
  | repeated_action(Text)
  | unknown_wake_action(Text)
  | bad_outcome(Text)
  | unknown_band(Text)
  | fast_track_on_roles

BadPlaybook is Shown {
  fn text(self) -> Text {
    match self {
      :unknown_fade(name) => "there's no table \"{name}\" in fades"
      :blank_action => "an action needs a name"
      :repeated_action(name) => "the action \"{name}\" is listed twice"
      :unknown_wake_action(name) => "wake_on has \"{name}\", which isn't in actions"
      :bad_outcome(name) if unicode.name_key(name).is_empty() => "an outcome needs a name"
      :bad_outcome(name) => "the outcome \"{name}\" is built in, or is listed twice"
      :unknown_band(name) => "a fast track has the band \"{name}\", which isn't in bands"
      :fast_track_on_roles => "extra_roles can't have a fast track"
    }
  }
}

// In JSON, each fade table is written once, and rewards name it.
data PlaybookFile is Json {
  bands: Bands,
  profile: Profile,
  fades: Map<Text, Fade>,
  actions: Map<Text, RewardEntry>,
  extra_roles: RewardEntry? = none,
  outreach: OutreachEntry = OutreachEntry {},
}

data RewardEntry is Json {
  points: Points,
  fade: Text,
  max_count: Cap? = none,
  fast_track: FastTrack? = none,  // only for an action
}

data OutreachEntry is Json { rest_days: Map<Text, RestDays> = Map(), wake_on: List<Text> = [] }

// Unknown fields are refused, so that a misspelled cap can't go unnoticed.
pub fn Playbook.from_json(source: [u8]) -> Playbook fails json.Error | BadPlaybook {
  file = json.decode_strict<PlaybookFile>(source)
  waking_keys = Set.of(file.outreach.wake_on.map(name => unicode.name_key(name)))
  var actions = List<Action>(), keys = Set<Text>()
  for name, entry in file.actions {
    key = unicode.name_key(name)
    if key.is_empty() { fail BadPlaybook.blank_action }
    if not keys.add(key) { fail BadPlaybook.repeated_action(name) }
    reward = file.reward(entry)
    actions.push(Action { name, reward, wakes: waking_keys.has(key), fast_track: entry.fast_track })
  }

  if find_unknown_band(file.bands, actions) is some(name) { fail BadPlaybook.unknown_band(name) }
  if file.extra_roles?.fast_track is not none { fail BadPlaybook.fast_track_on_roles }
  for name in file.outreach.wake_on {
    if not keys.has(unicode.name_key(name)) { fail BadPlaybook.unknown_wake_action(name) }
  }

  extra_roles: Reward? = if file.extra_roles is some(entry) { file.reward(entry) } else { none }
  rests = file.outreach.rest_days.map((outcome, days) => Rest { outcome, days })
  if outreach.find_bad_outcome(rests) is some(name) { fail BadPlaybook.bad_outcome(name) }
  Playbook { bands: file.bands, profile: file.profile, actions, extra_roles, rests }
}

fn PlaybookFile.reward(self, entry: RewardEntry) -> Reward {
  fade = @fades.get(entry.fade) else fail BadPlaybook.unknown_fade(entry.fade)
  Reward { points: entry.points, fade, max_count: entry.max_count }
}
