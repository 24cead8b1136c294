// Scenes run the real main on a simulated network, disk and clock.
import test_tabs { css, open_tab }
import server/scenarios
import ./account { join_by_form, sign_in_by_form }
import ./bench { busy_site }  // so that stet eval has it, as for taking screenshots
import ./helpers { add_by_form, place_by_form, pour_next }

// Starts the server and runs a scene. Put any settings that the server needs here, as in "LIMIT=5".
pub fn play(scene: fn()) {
  settings: [Str] = [
    "ADMIN_EMAIL=admin@example.com",
    "ADMIN_PASSWORD=a-password",
    "SMTP={scenarios.mail_relay_address("smtp")}",
    "MAIL_FROM=app@example.com",
    "SITE_URL=https://app.example",
  ]

  scenarios.run(main, settings: settings, scene)
}

// If this has to change, so does README.md.
test "the README's first order goes as it says" with scenarios, test_tabs {
  play(() => {
    office = open_tab("/")
    office.click("Sign in")
    sign_in_by_form(office, "admin", "a-password")
    office.click("List a bone")
    office.type("Name", "Jaw")
    office.type("Species", "Diprotodon optatum")
    office.type("Study price ($)", "120")
    office.type("Display price ($)", "40")
    office.click("Save")
    office.click("New mold")
    office.type("Expected casts", "8")
    office.type("Sharp casts", "5")
    office.click("List the mold")
    expect office.is_visible("8 casts left, 5 sharp")

    home = open_tab("/", browser: "private")
    home.click("Sign in")
    join_by_form(home, "ann")
    expect home.texts(css(".offer .stock")) == ["5 available", "3 available"]
    add_by_form(home, "Jaw", :study, 2)
    expect home.is_visible("None would wait") and home.is_visible("Total $240.00")
    place_by_form(home)
    expect home.texts(css("h1")) == ["Order 1001 Accepted"]
    home.click(css("button", text: "Show casts"))
    expect home.texts(css(".casts li div")) == ["Mold 1, cast 1", "Mold 1, cast 2"]

    office.click("Bench")
    for at, outcome in ["Good", "Failed", "Good"] {
      expect pour_next(office) == ["Jaw · Mold 1, cast {at + 1}"]
      office.click(css(".job button"))
      office.click(outcome)
      office.click("Record")
    }

    office.click("Naracoorte High (1001)")
    office.click("Send 2 casts")
    expect office.texts(css(".packing li"))
      == ["Jaw, study · Mold 1, cast 1", "Jaw, study · Mold 1, cast 3"]
    office.click("Mark as sent")
    expect office.texts(css("h1")) == ["Order 1001 Sent"]
    office.click("Catalog")
    expect office.texts(css(".offer .stock")) == ["2 available", "3 available"]
  })
}
