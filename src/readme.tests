// Follows the example in README.md, so keep the two in step.
import test_tabs { css, open_tab }
import server/scenarios { wait }
import ./account { join_by_form, sign_in_by_form }
import ./fixtures { money_cards, outline, put_card }
import ./main { play }

test "the README's example gives the menu that it shows" with scenarios, test_tabs {
  play(() => {
    admin = open_tab("/")
    sign_in_by_form(admin, "admin", "a-password")
    admin.click("Your studies")
    admin.click("New study")
    admin.type("Title", "Money")
    admin.click("Create study")
    admin.type("New cards", "{money_cards} | For people on a low income")
    for button in ["Add cards", "Open the study", "Open it"] { admin.click(button) }

    ann = open_tab("/", browser: "private")
    join_by_form(ann, "ann")
    ann.click("Money")
    ann.click("Deal my cards")
    put_card(ann, "Pay income tax", "A new pile")
    put_card(ann, "Pay property tax", "Pile 1")
    ann.type("Name of pile 1", "Tax")
    put_card(ann, "Claim child benefit", "A new pile")
    put_card(ann, "Get help with rent", "Pile 2")
    ann.type("Name of pile 2", "Benefits")
    ann.click("Hand in my sort")

    wait(10s)
    admin.click("Close the study")
    admin.click("Close it")
    menu =
      "Tax, Pay income tax, Pay property tax, Benefits, Claim child benefit, Get help with rent"
    expect outline(admin).join(", ") == menu
    admin.click("Preview")
    expect admin.texts(css(".site-menu h2, .site-menu li")).join(", ") == menu
  })
}
