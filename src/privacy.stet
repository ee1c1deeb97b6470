// Proves that replies don't give away other people's sorts. Nothing calls this code. Each public
// function makes a call on two states that differ only in a secret, and compares the replies or the
// refusals. An export that reads sorts, menus or cleaning needs a place here.
import calls { Seen }
import extra/data_table { Query }
import server/backend { Tx, User }
import server/private_rows { Private }
import ../share/card_sort { PileName, Sort, Step }
import ../share/site_menu { Agreement, Menu }
import ./access { Reading }
import ./cleaning { SavedCleaning }
import ./menus
import ./name_list
import ./progress
import ./results
import ./sort_list
import ./sorting
import ./state { State, opened }
import ./studies

// ## Nobody learns anything about someone else's sort

// A sort to add, replace or remove. So too a menu, since its headings are participants' words, and
// a study's cleaning, which says who is left out.
pub data Secret {
  study_id: Text,
  person_id: Text,
  sort: Private<Sort>?,
  menu: Menu?,
  cleaning: SavedCleaning?,
}

fn with_secret(db: State, secret: Secret) -> State {
  Secret { study_id, person_id, sort, menu, cleaning } = secret
  var other = copy db
  match sort {
    some(stored) => other.sorts.put((study_id, person_id), stored)
    none => other.sorts.remove((study_id, person_id))
  }

  match menu {
    some(saved) => other.menus.put(study_id, saved)
    none => other.menus.remove(study_id)
  }

  match cleaning {
    some(saved) => other.cleanings.put(study_id, saved)
    none => other.cleanings.remove(study_id)
  }

  other
}

pub fn desk_hides_sorts(db: State, user: User, secret: Secret, id: Text) -> ProofOnly<Bool>
    fails nothing {
  claim result

  if secret.person_id == user.id { return proof_only(true) }
  before = outcome(() => sorting.desk(user, db, id))
  after = outcome(() => sorting.desk(user, with_secret(db, secret), id))
  proof_only(identical(before, after))
}

pub fn offers_hide_sorts(db: State, user: User, secret: Secret) -> ProofOnly<Bool> fails nothing {
  claim result

  if secret.person_id == user.id { return proof_only(true) }
  other = with_secret(db, secret)
  before = outcome(() => sorting.offers(user, db))
  after = outcome(() => sorting.offers(user, other))

  proof filter_same(
    db.studies.entries().reversed(),
    entry => access.is_listed(db, user, entry),
    entry => access.is_listed(other, user, entry),
  )
  proof_only(identical(before, after))
}

pub type SortChange = arrange(Step) | hand_in(Seen<Sort>) | take_back

// Returns the user's sort as the call saved it.
fn change_sort(user: User, edit db: State, id: Text, change: SortChange) -> Private<Sort>? {
  match change {
    :arrange(step) => sorting.arrange(user, edit db, id, step)
    :hand_in(seen) => sorting.hand_in(user, edit db, id, seen)
    :take_back => sorting.take_back(user, edit db, id)
  }

  db.sorts.get((id, user.id))
}

pub fn sorting_hides_sorts(
  edit db: State,
  user: User,
  secret: Secret,
  id: Text,
  change: SortChange,
) -> ProofOnly<Bool> fails nothing {
  claim result

  if secret.person_id == user.id { return proof_only(true) }
  var other = with_secret(db, secret)
  before = outcome(() => change_sort(user, edit db, id, change))

  // allow(lost-edit): it's only made to be compared.
  after = outcome(() => change_sort(user, edit other, id, change))
  proof_only(identical(before, after))
}

// This is about whether someone is dealt in. Which cards they get does depend on the other hands.
pub fn beginning_hides_sorts(
  edit db: State,
  edit tx: Tx,
  user: User,
  secret: Secret,
  dealing: sorting.Dealing,
) -> ProofOnly<Bool> fails nothing {
  claim result

  if secret.person_id == user.id { return proof_only(true) }
  var other = with_secret(db, secret)
  before = outcome(() => dealing.save(user, edit db, edit tx))

  // allow(lost-edit): it's only made to be compared.
  after = outcome(() => dealing.save(user, edit other, edit tx))
  proof_only(identical(before, after))
}

// ## Nor through the results, unless it's their own study and has closed

pub fn table_hides_sorts(db: State, user: User, secret: Secret, id: Text) -> ProofOnly<Bool>
    fails nothing {
  claim result

  other = with_secret(db, secret)
  prove if id != secret.study_id { identical(db.handed_in(id), other.handed_in(id)) }
  before = outcome(() => results.similarities(user, db, id))
  after = outcome(() => results.similarities(user, other, id))
  proof_only(access.may_see_results(db, user, secret.study_id) or identical(before, after))
}

pub fn menu_hides_sorts(db: State, user: User, secret: Secret, id: Text) -> ProofOnly<Bool>
    fails nothing {
  claim result

  other = with_secret(db, secret)
  prove if id != secret.study_id { identical(db.handed_in(id), other.handed_in(id)) }
  before = outcome(() => menus.one(user, db, id))
  after = outcome(() => menus.one(user, other, id))
  proof_only(access.may_see_results(db, user, secret.study_id) or identical(before, after))
}

pub fn choices_hide_sorts(
  db: State,
  user: User,
  secret: Secret,
  id: Text,
  heading: Text,
  query: Query,
) -> ProofOnly<Bool> fails nothing {
  claim result

  other = with_secret(db, secret)
  prove if id != secret.study_id { identical(db.handed_in(id), other.handed_in(id)) }
  before = outcome(() => menus.choices(user, db, id, heading, query))
  after = outcome(() => menus.choices(user, other, id, heading, query))
  proof_only(access.may_see_results(db, user, secret.study_id) or identical(before, after))
}

pub type MenuChange =
  | choose_heading(current: Text, chosen: Text)
  | move_card(card: Size, heading: Text)
  | split_off(card: Size)
  | regroup(seen: Seen<List<Text>>, agreement: Agreement)

// Returns the menu as the call saved it.
fn change_menu(user: User, edit db: State, id: Text, change: MenuChange) -> Menu? {
  match change {
    :choose_heading(current, chosen) => menus.choose_heading(user, edit db, id, current, chosen)
    :move_card(card, heading) => menus.move_card(user, edit db, id, card, heading)
    :split_off(card) => menus.split_off(user, edit db, id, card)
    :regroup(seen, agreement) => menus.regroup(user, edit db, id, seen, agreement)
  }

  db.menus.get(id)
}

// So nobody can test a guess at a heading.
pub fn adjusting_hides_sorts(
  edit db: State,
  user: User,
  secret: Secret,
  id: Text,
  change: MenuChange,
) -> ProofOnly<Bool> fails nothing {
  claim result

  spec may_see = access.may_see_results(db, user, secret.study_id)
  var other = with_secret(db, secret)
  prove if id != secret.study_id { identical(db.handed_in(id), other.handed_in(id)) }
  before = outcome(() => change_menu(user, edit db, id, change))

  // allow(lost-edit): it's only made to be compared.
  after = outcome(() => change_menu(user, edit other, id, change))
  proof_only(may_see or identical(before, after))
}

pub fn sort_list_hides_sorts(
  db: State,
  user: User,
  secret: Secret,
  id: Text,
  query: Query,
) -> ProofOnly<Bool> fails nothing {
  claim result

  other = with_secret(db, secret)
  prove if id != secret.study_id { identical(db.handed_in(id), other.handed_in(id)) }
  before = outcome(() => sort_list.page(user, db, id, query))
  after = outcome(() => sort_list.page(user, other, id, query))
  proof_only(access.may_see_results(db, user, secret.study_id) or identical(before, after))
}

pub fn name_list_hides_sorts(
  db: State,
  user: User,
  secret: Secret,
  id: Text,
  query: Query,
) -> ProofOnly<Bool> fails nothing {
  claim result

  other = with_secret(db, secret)
  prove if id != secret.study_id { identical(db.handed_in(id), other.handed_in(id)) }
  before = outcome(() => name_list.page(user, db, id, query))
  after = outcome(() => name_list.page(user, other, id, query))
  proof_only(access.may_see_results(db, user, secret.study_id) or identical(before, after))
}

pub type CountChange =
  | leave_out(number: Int)
  | leave_out_below(fewest_piles: Int)
  | put_back(number: Int)
  | put_back_all

fn change_count(user: User, edit db: State, id: Text, change: CountChange) {
  match change {
    :leave_out(number) => sort_list.leave_out(user, edit db, id, number)
    :leave_out_below(fewest_piles) => sort_list.leave_out_below(user, edit db, id, fewest_piles)
    :put_back(number) => sort_list.put_back(user, edit db, id, number)
    :put_back_all => sort_list.put_back_all(user, edit db, id)
  }
}

// So nobody can test a guess at how many piles there are.
pub fn leaving_out_hides_sorts(
  edit db: State,
  user: User,
  secret: Secret,
  id: Text,
  change: CountChange,
) -> ProofOnly<Bool> fails nothing {
  claim result

  spec may_see = access.may_see_results(db, user, secret.study_id)
  var other = with_secret(db, secret)
  prove if id != secret.study_id { identical(db.handed_in(id), other.handed_in(id)) }
  before = outcome(() => change_count(user, edit db, id, change))

  // allow(lost-edit): it's only made to be compared.
  after = outcome(() => change_count(user, edit other, id, change))
  proof_only(may_see or identical(before, after))
}

pub type NameChange =
  | merge(names: List<Text>, heading: PileName)
  | separate(name: Text)
  | set_struck(name: Text, is_struck: Bool)

fn change_name(user: User, edit db: State, id: Text, change: NameChange) {
  match change {
    :merge(names, heading) => name_list.merge(user, edit db, id, names, heading)
    :separate(name) => name_list.separate(user, edit db, id, name)
    :set_struck(name, is_struck) => name_list.set_struck(user, edit db, id, name, is_struck)
  }
}

// So nobody can test a guess at a name.
pub fn renaming_hides_sorts(
  edit db: State,
  user: User,
  secret: Secret,
  id: Text,
  change: NameChange,
) -> ProofOnly<Bool> fails nothing {
  claim result

  spec may_see = access.may_see_results(db, user, secret.study_id)
  var other = with_secret(db, secret)
  prove if id != secret.study_id { identical(db.handed_in(id), other.handed_in(id)) }
  prove if id != secret.study_id { identical(db.cleaning_of(id), other.cleaning_of(id)) }
  before = outcome(() => change_name(user, edit db, id, change))

  // allow(lost-edit): it's only made to be compared.
  after = outcome(() => change_name(user, edit other, id, change))
  proof_only(may_see or identical(before, after))
}

// ## Dealing and counting use everyone's hands, but nobody's piles

// Which cards are set aside may change too, unless the sort is handed in and the hands are counted.
spec fn only_changes_piles(db: State, secret: Secret, reading: Reading) -> Bool {
  db.sorts.row((secret.study_id, secret.person_id)) is some(was)
    and secret.sort is some(now)
    and identical(opened(was).hand, opened(now).hand)
    and opened(was).is_handed_in == opened(now).is_handed_in
    and (reading is :as_dealt
      or not opened(was).is_handed_in
      or identical(opened(was).set_aside, opened(now).set_aside))
}

spec fn have_same_hands(db: State, other: State, id: Text, reading: Reading) -> Bool {
  identical(
    db.all_sorts_in(id).map(sort => access.hand_of(sort, reading)),
    other.all_sorts_in(id).map(sort => access.hand_of(sort, reading)),
  )
}

fn with_other_piles(db: State, secret: Secret, reading: Reading) -> State {
  claim if only_changes_piles(db, secret, reading) {
    every id: Text { have_same_hands(db, result, id, reading) }
  }

  with_secret(db, secret)
}

pub fn dealing_hides_piles(
  edit db: State,
  edit tx: Tx,
  user: User,
  secret: Secret,
  dealing: sorting.Dealing,
) -> ProofOnly<Bool> fails nothing {
  claim result

  if secret.person_id == user.id { return proof_only(true) }
  spec is_about_piles = only_changes_piles(db, secret, :as_dealt)
  var other = with_other_piles(db, secret, :as_dealt)
  _ = outcome(() => dealing.save(user, edit db, edit tx))

  // allow(lost-edit): it's only made to be compared.
  _ = outcome(() => dealing.save(user, edit other, edit tx))
  own = (dealing.study_id, user.id)
  proof_only(if is_about_piles { identical(db.sorts.row(own), other.sorts.row(own)) })
}

pub fn progress_hides_piles(db: State, user: User, secret: Secret, id: Text) -> ProofOnly<Bool>
    fails nothing {
  claim result

  other = with_other_piles(db, secret, :as_counted)
  before = outcome(() => progress.so_far(user, db, id))
  after = outcome(() => progress.so_far(user, other, id))

  // The counts follow the cleaning, but only for a closed study's researcher.
  spec is_recounted = access.may_see_results(db, user, secret.study_id)
    and not identical(secret.cleaning, db.cleanings.row(secret.study_id))
  proof_only(
    if only_changes_piles(db, secret, :as_counted) and not is_recounted { identical(before, after) }
  )
}

pub fn list_of_studies_hides_piles(db: State, user: User, secret: Secret) -> ProofOnly<Bool>
    fails nothing {
  claim result

  other = with_other_piles(db, secret, :as_dealt)
  before = outcome(() => studies.mine(user, db))
  after = outcome(() => studies.mine(user, other))
  proof_only(if only_changes_piles(db, secret, :as_dealt) { identical(before, after) })
}

type Outcome<T, E> = sent(T) | refused(E)

fn outcome<T, E>(call: fn() -> T fails E) -> Outcome<T, E> {
  :sent(call() catch refusal { return :refused(refusal) })
}
