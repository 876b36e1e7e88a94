import test_tabs { BrowserTab, css, wait }
import ../helpers {
  click_all, copy_desk, copy_link, count, deliver_trial, everything_stored, first_route,
  follow_link, go_back, go_halfway, go_on, go_the_long_way, go_the_short_way, go_to_desk,
  make_blank, make_short_desk, mine, my_desks, offers_draft, open_game, open_mine, picture, play,
  press_save, save_short_desk, short_flaps, slip, stamps, title_and_pins, try_it, unfold_over,
  verdict,
}

with test_tabs

test "only a desk with a par can be saved" {
  set_time_limit(120s)
  tab = make_blank()
  click_all(tab, "Pin E1 E2 E3 E4 E5")
  expect verdict(tab) == "It can't be delivered." and tab.is_disabled("Save")
  click_all(tab, "Undo")
  expect tab.is_disabled("Save")
  expect verdict(tab).starts_with("The par is") and tab.is_enabled("Save")
  expect my_desks(tab).is_empty()
}

test "a title has 1 to 40 characters, and a spell of typing is undone at once" {
  set_time_limit(120s)
  tab = make_blank()
  wait(1s)
  for (title, is_good) in [
    ("", false),
    ("  ", false),
    ("x", true),
    ("{"é".repeat(40)}", true),
    ("{"x".repeat(41)}", false),
  ] {
    tab.type("Title", title)
    expect tab.is_enabled("Save") == is_good
    expect tab.is_visible("A title has 1 to 40 characters.") == not is_good
  }

  tab.click("Undo")
  expect tab.value("Title") == "My desk" and tab.is_disabled("Undo")
}

test "a title that's too long stays as typed, and a saved one loses only the spaces at its ends" {
  set_time_limit(120s)
  (tab, friend) = (open_game(), open_game(browser: "friend"))
  make_short_desk(tab)
  tab.type("Title", "x".repeat(41))
  try_it(tab)
  expect slip(tab) == ["Trial", "My draft", "0", "par 1"]
  go_back(tab)
  expect tab.value("Title") == "x".repeat(41)
  tab.type("Title", "  Short  hop  ")
  press_save(tab)
  follow_link(friend, copy_link(tab))

  // The page's text is read with its spaces run together, but a field's isn't.
  for owner in [tab, friend] {
    play(owner, ["Desks", mine(1, "[aria-label^=Edit]")])
    expect owner.value("Title") == "Short  hop"
  }
}

test "a copy is saved as a desk of its own, and the original doesn't change" {
  set_time_limit(120s)
  tab = copy_desk(4)
  expect verdict(tab) == "The par is 3."
  click_all(tab, "Remove C2 F2 E4 F4")
  expect verdict(tab) == "The par is 2."
  press_save(tab)
  expect slip(tab) == ["My desks", "Elbow Room", "0", "par 2"]
    and my_desks(tab) == ["Elbow Room: par 2"]
  go_to_desk(tab, 4)
  expect slip(tab) == ["Desk 4 of 12", "Elbow Room", "0", "par 3"]
    and tab.count(css(".eraser")) == 4
}

test "a desk that's saved and shared reaches a friend just as it was made" {
  set_time_limit(120s)
  (tab, friend) = (copy_desk(2), open_game(browser: "friend"))
  play(tab, ["C3", "Upright", "Point right"])
  tab.type("Title", "Zoë's <b>post</b> & #1 100%")
  press_save(tab)
  follow_link(friend, copy_link(tab))
  expect slip(friend) == ["My desks", "Zoë's <b>post</b> & #1 100%", "0", "par 1"]
  expect picture(friend) == picture(tab) and stamps(friend) == "violet C3 rotate(90) upright"
}

test "a new title keeps the best result, a new design drops it, and an old link still opens the old" {
  set_time_limit(120s)
  tab = open_game()
  save_short_desk(tab, "Dead Letter Office")
  go_the_short_way(tab)
  address = copy_link(tab)
  play(tab, ["Desks", "Edit Dead Letter Office"])
  tab.type("Title", "Short Hop")
  press_save(tab)
  expect my_desks(tab) == ["Short Hop: best 1, par 1"]
  play(tab, ["Desks", "Edit Short Hop", "Envelope", "G3", "Save"])
  expect tab.has_text(css(".confirm"), "“Short Hop” will lose its journey and its best result.")
  play(tab, ["Cancel"])
  expect my_desks(tab) == ["Short Hop: best 1, par 1"]
  play(tab, ["Save", "Save anyway"])
  expect my_desks(tab) == ["Short Hop: par 2"]
  follow_link(tab, address)
  expect picture(tab) == "The cube is on B3, and the envelope on F4."
  expect my_desks(tab) == ["Short Hop: par 2", "Dead Letter Office: par 1"]
  play(tab, ["Desks", "Delete Short Hop", css(".confirm .danger")])
  tab.reload()
  expect my_desks(tab) == ["Dead Letter Office: par 1"]
}

test "a journey outlasts a new title but not a new design, and doesn't return with the old one" {
  set_time_limit(120s)
  (tab, stale) = (open_game(), open_game())
  save_short_desk(tab, "Hop")
  unfold_over(tab, short_flaps)
  play(tab, ["Desks", "Edit Hop"])
  tab.type("Title", "Skip")
  press_save(tab)
  expect slip(tab) == ["My desks", "Skip", "1", "par 1"]
  play(stale, ["Desks", css(".mine .desk")])
  play(tab, ["Desks", "Edit Skip", "Pin", "H1", "Save", "Save anyway"])
  expect count(tab) == 0
  play(stale, ["F4"])
  expect stale.is_visible("Delivered!")
  play(tab, ["Desks", "Edit Skip", "Remove", "H1", "Save", "Save anyway"])
  expect count(tab) == 0 and my_desks(tab) == ["Skip: par 1"]
}

test "two tabs that make desks side by side keep both" {
  set_time_limit(120s)
  (first, second) = (make_blank(), make_blank())
  first.type("Title", "First")
  second.type("Title", "Second")
  wait(1s)
  for tab in [first, second] { tab.click("Save") }
  for tab in [first, second] {
    tab.reload()
    expect my_desks(tab).sorted() == ["First: par 2", "Second: par 2"]
  }
}

test "of two tabs that edit one desk, the last to save is kept, after a warning" {
  set_time_limit(120s)
  (first, second) = (open_game(), open_game())
  save_short_desk(first, "Hop")
  for tab in [first, second] { play(tab, ["Desks", "Edit Hop"]) }
  click_all(first, "Pin A1")
  second.type("Title", "Skip")
  press_save(first)
  play(first, ["Save anyway"])
  press_save(second)
  expect second.has_text(css(".confirm"), "“Hop” will lose its journey and its best result.")
  play(second, ["Save anyway"])
  first.reload()
  expect my_desks(first) == ["Skip: par 1"] and not offers_draft(first)
  open_mine(first, 1)
  expect picture(first) == "The cube is on B3, and the envelope on F4."
}

test "an edit outlasts the deleting of its desk, and is saved with no question and no best result" {
  set_time_limit(120s)
  tab = open_game()
  save_short_desk(tab, "Hop")
  go_the_short_way(tab)
  play(tab, ["Desks", "Edit Hop"])
  tab.type("Title", "Skip")
  play(tab, ["Desks", "Delete Hop", css(".confirm .danger"), "Close"])
  expect my_desks(tab).is_empty() and tab.value("Title") == "Skip"
  press_save(tab)
  expect tab.count(css(".confirm")) == 0 and slip(tab) == ["My desks", "Skip", "0", "par 1"]
  tab.reload()
  expect my_desks(tab) == ["Skip: par 1"]
}

test "an edit that can't be saved is played and shared, and the older desk is there after a reload" {
  set_time_limit(120s)
  (tab, friend) = (open_game(), open_game(browser: "friend"))
  save_short_desk(tab, "Hop")
  tab.set_storage_full(true)
  play(tab, ["Desks", "Edit Hop", "Envelope", "G3", "Save", "Save anyway"])
  expect slip(tab) == ["My desks", "Hop", "0", "par 2"]
    and my_desks(tab) == ["Hop: par 2, Couldn't be saved"]
  follow_link(friend, copy_link(tab))
  expect slip(friend) == ["My desks", "Hop", "0", "par 2"]
  tab.reload()
  expect my_desks(tab) == ["Hop: par 1"]
}

fn says_unsaved(tab: BrowserTab) -> Bool {
  tab.has_text(css(".slip"), "This browser couldn't save this desk")
}

test "a Save that fails leaves the draft with its best trial, and saving again makes one desk" {
  set_time_limit(120s)
  tab = open_game()
  make_short_desk(tab)
  tab.type("Title", "Keep me")
  deliver_trial(tab, go_the_short_way)
  tab.set_storage_full(true)
  press_save(tab)
  expect says_unsaved(tab) and my_desks(tab) == ["Keep me: best 1, par 1, Couldn't be saved"]
  tab.reload()
  expect my_desks(tab).is_empty()
  go_on(tab)
  expect tab.value("Title") == "Keep me" and verdict(tab) == "The par is 1. Your best is 1."
  press_save(tab)
  expect says_unsaved(tab)
  tab.set_storage_full(false)
  go_on(tab)
  press_save(tab)
  for _ in 0..2 {
    expect my_desks(tab) == ["Keep me: best 1, par 1"] and not offers_draft(tab)
    tab.reload()
  }
}

test "an edit that can't be saved leaves the older desk's journey and best result, and the draft" {
  set_time_limit(120s)
  tab = open_game()
  save_short_desk(tab, "Hop")
  go_the_short_way(tab)
  play(tab, ["Play again"])
  go_halfway(tab)
  play(tab, ["Desks", "Edit Hop", "Pin", "A1"])
  tab.type("Title", "Hop, with a much longer title")
  tab.set_storage_full(true)
  play(tab, ["Save", "Save anyway"])
  tab.reload()
  expect my_desks(tab) == ["Hop: best 1, par 1, Under way"]
  open_mine(tab, 1)
  expect picture(tab) == "The cube is on E4, and the envelope on F4." and count(tab) == 1
  go_on(tab)
  expect title_and_pins(tab) == ("Hop, with a much longer title", "A1.")
}

test "with storage full, nothing that's done to a draft harms what was kept" {
  set_time_limit(240s)
  tab = open_game()
  save_short_desk(tab, "Hop")
  go_the_long_way(tab)
  play(tab, ["Play again", "Unfold", "Desks", each("Edit Hop", "Copy Hop")])
  deliver_trial(tab, go_the_short_way)
  before = everything_stored(tab, but: "desk")  // Any Save changes which desk is being played.
  tab.set_storage_full(true)
  for changes in ["", "Pin A1", "Pin A2", "Undo Undo", "Wider"] {
    click_all(tab, changes)
    expect everything_stored(tab, but: "desk") == before
    press_save(tab)
    if tab.is_visible("Save anyway") { play(tab, ["Save anyway"]) }
    expect says_unsaved(tab) and everything_stored(tab, but: "desk") == before
    go_on(tab)
  }
}

test "after a failed edit, the older desk's journey and best result go only when its design does" {
  set_time_limit(120s)
  tab = open_game()
  save_short_desk(tab, "Hop")
  go_the_short_way(tab)
  play(tab, ["Play again", "Unfold", "Desks", "Edit Hop", "Pin", "A1"])
  tab.set_storage_full(true)
  play(tab, ["Save", "Save anyway"])
  tab.set_storage_full(false)
  (presses, listed, journeys): (List<Str>, List<Text>, Int) = each(
    (["Go on with my draft", "Undo", "Save"], ["Hop: best 1, par 1, Under way"], 1),
    (["Go on with my draft", "Save", "Save anyway"], ["Hop: par 1"], 0),
    (["Delete Hop", css(".confirm .danger")], [], 0),
  )
  play(tab, ["Desks"])
  play(tab, presses)
  tab.reload()
  expect my_desks(tab) == listed
  expect tab.stored_keys(:local).count(key => key.starts_with("journey/my/")) == journeys
  expect (tab.stored(:local, "records") == `{"fewest_foldings":{}}`) == (journeys == 0)
}

test "an untouched copy that can't be saved is offered, and a later Save keeps what it earned" {
  set_time_limit(120s)
  tab = copy_desk(1)
  tab.set_storage_full(true)
  press_save(tab)
  play(tab, first_route)
  tab.set_storage_full(false)
  go_on(tab)
  press_save(tab)
  for _ in 0..2 {
    expect my_desks(tab) == ["First Post: best 2, par 2"] and not offers_draft(tab)
    tab.reload()
  }
}

test "an untouched copy that can't be saved needs saving, even after a change is undone" {
  set_time_limit(120s)
  tab = copy_desk(1)
  tab.set_storage_full(true)
  press_save(tab)
  tab.set_storage_full(false)
  go_on(tab)
  click_all(tab, "Pin A1 Undo")
  later = open_game()
  play(later, ["Desks", "Make a desk"])
  expect later.has_text(css(".confirm"), "The changes to “First Post” haven't been saved.")
}

test "a copy that has only been tried is asked about for its best trial, even after a failed Save" {
  set_time_limit(120s)
  tab = copy_desk(1)
  deliver_trial(tab, it => play(it, first_route))
  tab.set_storage_full(true)
  press_save(tab)
  play(tab, ["Desks", "Make a desk"])
  expect tab.has_text(css(".confirm"), "Your best trial of “First Post” hasn't been saved.")
}
