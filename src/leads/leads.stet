// Bands sales prospects by company fit and fading interest.
//
// Make a Book from a Playbook. Add the companies, and then their contacts and what people did, by
// hand or with leads/sheets. `book.rank(today)` then returns a Lead for each company. With the
// team's outreach recorded too, `book.calls(today)` says whom to ring.

pub module

import ./account
import ./assessment
import ./bands
import ./book
import ./fade
import ./outreach
import ./playbook
import ./profile
import ./refusal
import ./scoring

pub type Book = book.Book

// What a team decides.
pub type Playbook = playbook.Playbook
pub type Actions = playbook.Actions
pub type Action = playbook.Action
pub type Reward = playbook.Reward
pub type Cap = playbook.Cap
pub type FastTrack = playbook.FastTrack
pub type FastTrackDays = playbook.FastTrackDays
pub type Fade = fade.Fade
pub type Step = fade.Step
pub type Days = fade.Days
pub type Percent = fade.Percent
pub type Bands = bands.Bands
pub type Band = bands.Band
pub type Points = bands.Points
pub type Profile = profile.Profile
pub type Criterion = profile.Criterion
pub type SignedPoints = profile.SignedPoints
pub type Rests = outreach.Rests
pub type Rest = outreach.Rest
pub type RestDays = outreach.RestDays

// What it gets back.
pub type Recorded = book.Recorded
pub type Lead = book.Lead
pub type Fit = profile.Fit
pub type Match = profile.Match
pub type Assessment = assessment.Assessment
pub type Decline = assessment.Decline
pub type Contribution = scoring.Contribution
pub type Reason = scoring.Reason
pub type Repeats = scoring.Repeats
pub type Roles = scoring.Roles
pub type Call = book.Call
pub type Why = account.Why
pub type Held = book.Held
pub type WhyHeld = account.WhyHeld

// Why a function can fail.
pub type BadPlaybook = playbook.BadPlaybook
pub type BadAttribute = profile.BadAttribute
pub type Refusal = refusal.Refusal
pub type BeyondCalendar = book.BeyondCalendar
