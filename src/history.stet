// The audit history. Each change adds an event in the same transaction, and none is ever edited.
import json { Json }
import server/http { Request, SignedIn }
import server/saved_state { Tx }
import server/store
import server/verbs { Verbs }
import ./freezes { FreezeView }
import ./names { Name }
import ./paging { Page, PageSize }
import ./people { Role }
import ./plans { Moves }
import ./rings { Share }
import ./state { database, State }
import ./versions { Version }

pub data Event { at: Moment, by: Text, action: Action }

pub type Action =
  | person_added(AccessGiven)
  | access_changed(AccessGiven)
  | token_replaced(OfPerson)
  | token_revoked(OfPerson)
  | service_added(ServiceAdded)
  | build_added(OfBuild)
  | declared_stable(OfBuild)
  | ring_added(RingSettings)
  | ring_changed(RingSettings)
  | ring_removed(RingSettings)
  | requested(OfRollout)
  | approved(OfRollout)
  | approval_withdrawn(OfRollout)
  | canceled(OfRollout)
  | applied(Applied)
  | freeze_declared(FreezeView)
  | freeze_lifted(FreezeView)
  | cap_set(CapSet)
  | recalled(Recalled)
  | recall_lifted(OfBuild)

pub Action is Json { tag = :member("type") }

pub data AccessGiven { person: Text, roles: List<Role>, teams: List<Text> }
pub data OfPerson { person: Text }
pub data ServiceAdded { service: Text, team: Text }
pub data OfBuild { service: Text, version: Version }
pub data Recalled { service: Text, version: Version, reason: Text }
pub data RingSettings { ring: Text, share: Share, approvals: Int }
pub data CapSet { cap: Share, was: Share }
pub data OfRollout { rollout: Text, ring: Text, moves: Moves }

// `replaced` is what each of the services ran at before.
pub data Applied { rollout: Text, ring: Text, moves: Moves, replaced: Map<Name, Version?> }

// What an event is about, as `?about=` names it.
fn Action.subjects(self) -> List<Text> {
  match self {
    :person_added(it) | :access_changed(it) => ["person:{it.person}"]
    :token_replaced(it) | :token_revoked(it) => ["person:{it.person}"]
    :service_added(it) => ["service:{it.service}"]
    :build_added(it) | :declared_stable(it) | :recall_lifted(it) => ["service:{it.service}"]
    :recalled(it) => ["service:{it.service}"]
    :ring_added(it) | :ring_changed(it) | :ring_removed(it) => ["ring:{it.ring}"]
    :cap_set(_) => ["cap"]
    :requested(it) | :approved(it) | :approval_withdrawn(it) | :canceled(it) =>
      rollout_subjects(it.rollout, it.ring, it.moves)
    :applied(it) => rollout_subjects(it.rollout, it.ring, it.moves)
    :freeze_declared(it) | :freeze_lifted(it) => if it.ring is some(ring) {
      ["freezes", "ring:{ring}"]
    } else {
      ["freezes"]
    }
  }
}

fn rollout_subjects(id: Str, ring: Str, moves: Moves) -> List<Text> {
  moves.map((service, _) => "service:{service}") + ["rollout:{id}", "ring:{ring}"]
}

pub data EventIndexes { subject: store.Index<Text> }

pub EventIndexes is store.Indexes<Int, Event> {
  fn add_keys(edit self, _number: Int, event: Event) {
    for subject in event.action.subjects() { @subject.add(subject) }
  }
}

// Events are numbered from 1, with no gaps.
pub fn next_number(state: State) -> Int { state.history.size() + 1 }

pub fn record(edit state: State, tx: Tx, take action: Action) {
  state.history.insert(next_number(state), Event { at: tx.now, by: tx.user_id, action })
}

pub fn add_routes(edit router: http.Router<Text>) { router.read("GET /history", list) }

// A search in any other form would find nothing, and so seem to say that nothing had happened.
type Subject = Text
  where is_subject(it), "must be service:NAME, ring:NAME, rollout:ID, person:NAME, freezes or cap"

fn is_subject(text: Str) -> Bool {
  match text.cut(':') {
    (kind, none) => kind is "freezes" | "cap"
    (kind, some(name)) => kind is "service" | "ring" | "rollout" | "person" and not name.is_empty()
  }
}

data Search is http.Query { about: Subject? = none, from: Text = "", limit: PageSize = 50 }
data EventView is Json { number: Int, at: Moment, by: Text, action: Action }

fn view(number: Int, event: Event) -> EventView {
  EventView { number, at: event.at, by: event.by, action: event.action }
}

fn list(_: SignedIn<Text>, request: Request, search: Search) -> Page<EventView> {
  database.read(request, state => {
    page = if search.about is some(subject) {
      events = state.history.all_with_key(it => it.subject, subject)
      events.reversed().page(search.from, search.limit, (number, event) => view(number, event))
    } else {
      events = state.history.all()
      events.reversed().page(search.from, search.limit, (number, event) => view(number, event))
    }

    Page { items: page.items, next: page.next }
  })
}
