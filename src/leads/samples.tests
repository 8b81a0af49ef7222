// What several modules' tests share.
import ./playbook { Playbook }

const demo_json: [u8] = embed "../../demo/playbook.json"

pub fn demo_playbook() -> Playbook { Playbook.from_json(demo_json) }

// The positions of its actions.
pub const demo_request = 0
pub const webinar = 1
pub const pricing_page = 2
pub const email_open = 3
pub const careers_page = 4
