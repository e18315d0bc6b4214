# Missing Bag Report

A form for a passenger in Amsterdam whose suitcase never came. She gives her flights, picks the bag's
looks from drawings, lists what she packed and says where she'll sleep. Beside the form, 48 made-up
unclaimed bags fade as her answers rule them out, and a yellow sign points to the blank question that
would best separate the rest. The finished report gives an agent ranked matches, and a delivery
address for each day on which the bag could arrive.

    stet run --watch    # serves it at http://127.0.0.1:8080, and needs Node 22.15 or later
    stet test --scripts
    stet prove

For a quick tour, press **Fill in an example** and follow the yellow sign. Then finish the report, and
**Hand over to an agent**, whose code is 2580. That code also uncovers a report that's been left. To see
an exact match, type the tag KL 482913.

There's no server: reports stay in the browser until an agent erases them. The page is written in Stet,
whose pages are experimental, and has only been tried in Chromium.

## From the form to her door

**Next passenger** empties the form. It keeps a report that has a reference, and erases any other.
**Find my report**, on the empty form, brings one back for its reference with its phone, its email or
the staff code. The unlocked desk lists them all, in this order of states, and then first finished first.

| State | When | An agent can |
|-|-|-|
| Call courier | The bag was sent, but her stays don't put her at that address and region that night, or it's 05:00 the next morning. Her copy promises nothing | Send again, or mark it Delivered |
| Searching | It has no bag | Mark a bag "Not hers" or take that back, say "It's hers", or erase the report |
| Found | It holds a bag. The address and evening follow her stays, from the landing day or the next van's day, whichever is later | Release the bag, or Send it from the landing day on |
| Sent | The address and evening are fixed | Mark it Delivered |
| Delivered | She can read it, but not change it | Erase it. The bag is never given again |

A bag that's "Not hers", or that another report holds, counts as ruled out, unless it has her exact tag.
A bag with her tag can't be marked "Not hers", and giving it to someone else asks first. Only the desk
says who holds a bag.

## Contents fit

While a report is Searching, a bag has the badge **Contents fit** if two different entries of hers match
two different things in it. The desk lists it even if her answers rule it out, and puts it above every
bag but one with her exact tag. Several go by their points, ruled out or not. The badge changes no
points, and nothing that she sees.

- An entry that's just one of the form's twelve suggestions doesn't count toward the two, whatever its
  case or the spaces around it. Any other wording does, such as "running shoes", "shoe" or "Laptop."
  with its full stop. Loose matches count too.
- No bag has the badge if her list is marked "Not sure", or once hers is found. Nor does one that's set
  aside, even if it has her tag. A ruled-out bag that loses the badge is hidden with the others again.
- An entry that names two things is one entry, and so are two that differ only in case or spaces.
- Points go by the bag's things. "sardines" and "tinned sardines" find one. "bicycle" finds two in a bag
  with a bicycle helmet and a bicycle pump, but needs a second entry for the badge.
- Bags with equal points keep the order that they'd have without the badge: candidates first, and then
  by their numbers.

## Decisions and limits

- Each stay has its own dates, she confirms where her flights began, and a report that's left is
  covered, since the device is the airport's. The rules are below.
- Flights are credited as if she flew direct, which flatters them.
- A found tag is credited with setting aside every other bag, and the untagged bags stay lit. A guessed
  tag doesn't end the questions.
- A reload may still lose a date, flight or thing that's typed but not entered, and the page may take a
  minute to notice the time.
- Send doesn't ask first, and a sent bag can't be taken back. A released bag gets a new landing day.
- Hyphens count in a reference and in her details.
- The desk's list doesn't mark a search that's over, and the ruled-out switch doesn't go back to the
  first page.
- She's told that her tag is found even if that bag has gone.
- The staff code and the made-up contents are in the page's script, and guesses aren't limited. A
  report that's covered or put away is still in the browser's storage. A real airport would need a
  server for these.
- That storage holds some 10,000 reports. When it's full, a decision is refused, and a report stays on
  the form. With 5,000, a key takes 6 ms, as it does with none, and a decision a quarter of a second.
- A browser has no lock on it. If two tabs save within a few milliseconds, one change can be lost, and
  a browser that's killed can lose its last minute. A register that can't be read is set aside under
  `missing-bag-register.unread`, and an empty one begins.
- The page can't erase what the browser's autofill remembers, so turn that off on the device.

## The rules, and how they're kept

The proofs cover the functions in site/src/rules, for calls that return. What the screens pass to
those functions and draw from them is only tested, and so are saving and reading Dutch time. No rule
rests on a check at run time unless it says so, though some indexes, sums and dates keep a guard.
Whether an entry is her phone, her email or the staff code is only tested too, wherever one is asked
for. REVIEWS.md lists the bugs that have been found in what isn't proved.

**No bag is held by two reports, and no report holds two bags.**
- Proved, of every register that the page can make or read: no two reports hold one bag, and a report
  has room for only one. A bag is given just when it's free, the report has none, and each other report
  with its tag is among those that the agent was asked about. One that was delivered is never given
  again, even once its report is erased. Only a bag that hasn't been sent is released, only one that has
  is marked delivered, and only a Searching or Delivered report is erased. A decision changes no other
  report, and a refused one changes nothing.
- Only tested: that each decision is judged by what's saved at that moment, in any tab, the questions
  and the reasons for refusing, and the list's order within a state.

**Nothing that a passenger does shows, changes or loses a report that's been put away.**
- Proved: a report is found only by its reference, with its phone or email or the staff code. Keeping
  a report changes no other, undoes no decision, and leaves a delivered one as it was. A new reference
  is none that a kept or an erased report has.
- Checked by the compiler: her screens reach the register only through report.stet, and only the desk
  can make a decision.
- Only tested: comparing references, that the form is emptied only once its report is saved, that
  nothing of it then shows, and that the form takes no change to a delivered report.

**Once a report has a whole name and contact on file, it always has.** A report with a reference keeps
them until **Finish report** accepts new ones. Until then the desk, the cover and Find my report go by
the old ones. What she has typed stays in its fields, and is dropped by Next passenger.
- Proved: nothing that's done to the register leaves a report that had a whole name and contact without
  them. Typing in those fields changes neither once she has a reference, and finishing takes what she
  typed just when it's whole.
- Checked on every change to the form: a report with a reference takes no contact that isn't whole.
- Only tested: what counts as whole, and which details each screen shows.

**No delivery is promised at an address where she won't sleep that night.**
- Proved: once her bag is found, she's only promised a night that hasn't passed, at the stay or home
  where her report puts her that night. Send fixes that address and evening, and is refused before the
  landing day or if no address can be reached. A sent bag is Call courier just when she won't be at that
  address and region, or the night is over, and then she's promised nothing.
- Only tested: that her copy and her Delivery step show that and no other, and the words at the desk.

**A blank or unsure answer never rules out a bag.**
- Proved: a bag is only ruled out by an agent's decision, or by an answer that she gave, is sure of, and
  that doesn't fit. Marking more answers "Not sure" never rules one out. A bag that an agent has set
  aside is ruled out unless it has her tag, and a bag that an agent has given her never is.
- Proved: unless an agent sets it aside, her own bag stays as long as her sure answers are true of it.
  A tag that can't be read rules out nothing. Nor do her flights, if one is unknown, if they stop short,
  or until she has said Yes to where they begin. New flights clear that Yes.
- Only tested: that a wrong answer is seen not to fit, which looks pass for each other, and finding
  her flights and joining them up, which is tried on every list of up to three. So is that the form
  stores no flight but those that she typed or picked, and asks about the right city.

**An exact tag number always ranks first.** The first of a receipt's ten digits is ignored.
- Proved, of the list that the desk is given, with the ruled-out bags shown or hidden: every bag with her
  tag is at the top, whatever her other answers, whoever holds it, and even if she's unsure of the
  number. Bags with "Contents fit" come next, and then the other candidates, each by their points. The
  list has just those, or else every bag, and each is rightly marked as having her tag or as ruled out.
- Only tested: reading a typed number and the inventory, adding up the points, and that the desk's
  table keeps the list's order over all its pages.

**The desk never hides a bag that has earned "Contents fit", and the other bags keep their order.**
- Proved, of the same list: a bag earns the badge just when two different entries match two different
  things in it, leaving out the suggestions, she's sure of her list, her bag isn't found, and this one
  isn't set aside. A list of one never earns it. Every such bag is listed, though not always on the
  first page.
- Proved: among the other bags, those with her tag come first, and then candidates. Within each group
  they go by points, and then as they were logged.
- Only tested: whether her words match a thing in a bag. If they're missed, a bag that does hold her
  things can go without the badge, and be hidden. Also only tested are which entries are suggestions
  or the same entry, ties between bags with the badge, and that the desk draws it, on a phone too.

**The passenger is never shown another bag's contents.**
- Checked by the compiler: the contents are private to unclaimed.stet and ranking.stet, and
  package.stet lets no screen but the desk's matches call any function in them, even one that's added
  later. By a claim in app.stet, no chain of calls leads to a ranking except through the desk's case
  file.
- Proved: changing her list never changes which bags are candidates. A match's findings are only things
  that she listed. They do tell the desk which bags hold such things.
- Checked by a script: the compiler wouldn't stop a new public constant in those files, or another file
  that embeds unclaimed.txt. So the script in test/ builds the page without the desk's matches, from
  two lists of contents, and expects the very same files. That covers each of her screens in any state.
- Only tested: that her screens name nothing that's logged in a bag, and have the same text, classes and
  styles whether or not her things are in one. Only these would see contents that were copied by hand.
- The desk's lock is only tested. Its code is on none of her screens.

**A covered report shows the next passenger nothing of itself.** It's covered after ten minutes without
a press or a key, unless the form is empty. What's typed but not entered counts as on the form. Its phone
number or email address uncovers it, whatever the case and spaces, and so does the staff code. The desk
locks ten minutes after it's unlocked.
- Proved: a report that has an answer, an address, a name, a phone or email, a reference or something
  unentered counts as covered from ten minutes after its last use, and a new form never does. A press or
  a change then leaves it just as it was, and so does an entry that doesn't match.
- Only tested: that the page hears her presses, and draws nothing of a covered report, after a sleep, a
  reload or in another tab. So is that a blank never uncovers it, and that no key brings up Stet's own
  notice of what was last typed.

**After ten minutes, nothing that one visitor left on the form shows to the next, or gets into her report.**
Whatever would be saved is covered, and Next passenger erases it or puts it away. An empty form isn't
covered, but ten minutes without a press drop a refused date and the offer of Undo.
- Proved: a form that isn't covered by then is empty, and a form that's empty, after a change or when
  it's read from storage, is a new form in every way, its dates included.
- Only tested, against a form that nobody has used: that the screen keeps nothing of its own.

**Back, Forward and the cover never lose a date, flight or thing that leaving its field would have saved.**
They save it, and the cover comes no later for that. Opening or using another tab saves it too. A date
is judged by the night on which she typed it. If it's refused, no stay changes, and she's told why
unless the report is covered.
- Proved, of the step that saves it: a thing is then on her list, dates that aren't refused are her
  stay's, and a refusal changes nothing else. The time of her last press stays as it was.
- Only tested, against leaving the field: that each field reports what it holds, that the step is
  taken, and how a flight is saved.

**No delivery is proposed to an address she will already have left.**
- Proved: a delivery falls on a night that she sleeps at that address, the courier has time to get
  there, and no earlier day would do. Given the Dutch time, in any year from 1970 to 9900, the soonest
  day of arrival is the first whose van hasn't left. Grouping the days for her copy drops none, adds
  none, and gives each the same stop as the agent's schedule.
- Proved: her stays are in order of date, each has a night, and none overlap. Adding or removing one
  moves no other. New dates for one change no other's checkout, and take nights only from the next, if
  it isn't over. A refused change leaves the trip as it was.
- Proved: a stay that she has slept at isn't removed, and its own dates can't be set to begin on another
  day. No stay is put onto nights that have gone, unless she adds nights to that very stay. New dates
  for a stay are never refused if they keep to these rules, lie ahead and span at most 365 nights.
- Only tested: the dates that a form begins with, that she can add a stay, Undo, the reason that's given
  for a refusal, and that a report which was saved with counts of nights keeps its dates.
- Only tested: the made-up travel times, summer time, and keeping an open page up to date, to within
  a minute.

**The highlighted question is the most useful one.** Each candidate in turn is supposed to be hers, and
a question is credited with the most bags that one true answer would then set aside.
- Proved: it counts as blank, she hasn't marked it "Not sure", and no other such question has more
  credit. No true answer rules out more bags than it's credited with. For a look the credit is exact, and
  a tag that's found is credited with all the bags that don't carry it.
- Proved: while the report is Searching, the questions go on until none has credit and she has listed
  what she packed or marked it "Not sure". Only finding a tag that she's sure of ends them sooner.
- Only tested: that flights count as blank while she has yet to say whether she began there, that the
  sign leaves out bags that are set aside, and that it asks nothing once hers is found.
- Only tested, against a model that fills in the form: adding up the credit, and that the flights, or
  the number of a tag that was torn off, really can rule out as many as they're credited with.

## What the brief left open

- Near answers keep a bag: navy for black, a tag with one slip, a ribbon that may have come off. A
  guess earns half the points, and a wrong guess costs none.
- Flights rule out bags that are held off her route, but only once they're all in the made-up
  timetable, join up to Amsterdam, and she says that she checked her bag in where they begin. Until
  she answers that, the sign counts them as blank. No asks for her earlier flight. Bags do get
  misrouted, so an agent can list the ruled-out ones, and always sees those whose contents fit.
- Enter keeps a flight as she typed it, and a suggestion takes a click or an arrow key. Numbers may be
  in any script's digits. A flight or a packed thing is saved when she enters it or leaves its field.
- She's pointed to the contents when no question about the outside would help any more.
- Couriers come in the evening, and take from none to five days, by region. So nothing goes to a place
  on the day that she checks out. If no address can be reached, the bag is kept at the airport.
- Days go by Dutch time. After 18:00 an arrival counts as the next day's, and before 05:00 "tonight"
  is the night that has already begun. The search ends 21 days after her first night.
- Each stay has its own dates. A later checkout takes nights from the next stay, and any other overlap,
  or leaving a stay no night, is refused. Nights before or between stays have no address. Home begins
  at the last checkout. A new stay is one night from then, or from tonight if that's later.
- A form that's empty again has the dates of a new form, on whatever day it's next used.
- A typed date is saved at Enter or when she leaves its field. A refused one stays there, marked "not
  saved", so that she can change the other date too, and so move a stay into any nights that are free.
- Once she has slept at a stay it can't be moved or removed, though it can be cut short to end today,
  or earlier if it's her last. Until it's over, the stay before can still take its first nights.
- Undo puts back all the stays that were removed while it was on offer, but refuses one whose nights
  have been taken since.
- Unlocking the desk doesn't uncover her form. A report from before there was a cover begins covered.
  Setting the clock back, to a minute or more before her last press, covers a report too, and the desk
  locks likewise. Scrolling with a wheel isn't a press.
- Only a name and a phone number or email address are required. She can go on changing a finished
  report until it's delivered, and the desk shows her latest answers.
- Next passenger asks first, in the same words for every report. Find my report closes after ten
  minutes without typing. An erased report's reference isn't used again.
- For Send, the landing day begins at midnight. An address that's changed by even a letter is another
  address. A bag can be marked delivered before its evening.
- Release leaves her "Not hers" marks as they were. To take one back, list the ruled-out bags.
- The desk lists 25 reports to a page. It locks when another report comes onto the form or leaves it,
  unless the agent has just erased that one. No reference is ever in the page's address.

## The code

| In site/src | What's there |
|-|-|
| rules/ | The rules and their claims, with no vars or views. The bags are in unclaimed.txt |
| report.stet, cabinet.stet, steps.stet, airport_clock.stet | The page's state: the form, the register of all reports, the step and the time |
| views/ | The passenger's screens, and the drawings |
| desk/ | The agent's screens, and the decisions in casework.stet |

It uses Stet's look, tabs, MultiSelect, data table, dialog, toasts and tooltips. It leaves out
extra/sortable, since stays go by date, extra/undo, since only a removed stay needs undoing and a toast
does that, and extra/panes, since the two columns scroll as one page and stack on a phone. The desk
refuses in a dialog and not a toast, which could outlast its lock.
