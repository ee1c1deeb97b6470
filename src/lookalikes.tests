// Wherever people name something, what counts is how the name looks on a page.
import calls { Edit }
import server/scenarios { anonymous }
import ./account { signed_in }
import ./cards
import ./fixtures {
  dealt_in, draft_study, handing_in, lay_out, open_study, researcher, sample_details, take_part,
}
import ./main { play }
import ./menus
import ./people
import ./studies
import ./study { Details, Wording }

with scenarios

// A soft hyphen, zero-width characters, marks of direction and style, a filler and two controls.
const unseen = characters("\u{ad}\u{200b}\u{200d}\u{2060}\u{200e}\u{fe0f}\u{3164}\u{1}\u{7f}")
const spaces = characters(" \u{a0}\u{2003}")

fn characters(text: Str) -> List<Text> { text.chars.list().map(char => "{char}") }

type OneUnseen = Int where 0 <= it < 9
type OneSpace = Int where 0 <= it < 3

data Gap { unseen: OneUnseen, space: OneSpace }
type Gaps = List<Gap> where 1 <= it.size <= 4

fn blank(gaps: Gaps) -> Text {
  gaps.map(gap => unseen[gap.unseen] + spaces[gap.space]).join("")
}

test "nothing can be given a name that looks blank" (gaps: Gaps) {
  set_time_limit(2m)
  play(() => {
    (name, rita) = (blank(gaps), researcher())
    (draft, open) = (draft_study(rita), open_study(rita))
    card = copy rita.send(Server.studies.one(draft)).cards[0]
    details = Details { ..sample_details(), title: name }
    reworded = Wording { title: name, hint: "" }
    ann = dealt_in(open, "ann")
    lay_out(ann, open, [(name, [0, 1, 2, 3])])

    replies = [
      ann.post_call(handing_in(ann, open)),
      rita.post_call(Server.cards.add(draft, "{name}| A hint")),
      rita.post_call(Server.cards.reword(draft, card.id, Edit.of(card.wording, reworded))),
      rita.post_call(Server.studies.create(details)),
      rita.post_call(Server.studies.describe(draft, Edit.of(sample_details(), details))),
      signed_in("admin").post_call(Server.people.invite(name, "bo@example.com", :participant)),
      anonymous().post_call(Server.account.join(name, "cy@example.com", "a-password", none)),
    ]
    expect replies.map(reply => reply.status()) == List.filled(7, 400)
  })
}

test "names that look the same are one name" (gaps: Gaps, inside: OneUnseen) {
  set_time_limit(2m)
  play(() => {
    (name, lookalike) = (Text("Pay tax"), "{blank(gaps)}Pa{unseen[inside]}y{blank(gaps)}tax")
    rita = researcher()
    draft = draft_study(rita, "{name}\nVote")
    card = copy rita.send(Server.studies.one(draft)).cards[1]
    reworded = Edit.of(card.wording, Wording { title: lookalike, hint: "" })
    expect rita.send(Server.cards.add(draft, lookalike)) fails e
      and e.message.starts_with("Two cards")
    expect rita.send(Server.cards.reword(draft, card.id, reworded)) fails e
      and e.message.starts_with("Two cards")

    id = open_study(rita)
    ann = dealt_in(id, "ann")
    lay_out(ann, id, [(name, [0, 1]), (lookalike, [2, 3])])
    expect ann.send(handing_in(ann, id)) fails e and e.message.starts_with("Two piles")

    take_part(id, "bo", [(name, [0, 1, 2, 3])])
    take_part(id, "cy", [(lookalike, [0, 1, 2, 3])])
    take_part(id, "di", [("Money", [0, 1, 2, 3])])
    rita.send(Server.studies.close(id))
    menu = rita.send(Server.menus.one(id))
    expect menu.suggestions.values().map(best => best.map(it => it.people)) == [[2, 1]]
  })
}
