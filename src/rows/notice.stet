// What's in someone's inbox. A notice holds only ids, so it can't outlive a post's removal with a
// copy of its words.

pub type PostEvent = approved | declined | removed | replied | restarted_count

pub type PersonEvent =
  | vouched
  | sponsor_lost
  | vouch_returned
  | vouch_frozen
  | vouch_thawed
  | became_regular
  | vouch_released

pub type Event =
  | post(PostEvent, post_id: Text)
  | person(PersonEvent, person_id: Text)
  | overturned(post_id: Text, frees_vouch: Bool)
  | rejected(post_id: Text, removal_number: Int)

pub data Notice { event: Event, at: Moment, is_read: Bool = false }
