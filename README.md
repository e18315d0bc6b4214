# Missing Bag Report

This page is a form for a passenger in Amsterdam whose suitcase never came. She gives her flights,
picks the bag's looks from drawings, lists what she packed and says where she'll sleep. Beside the
form, 48 made-up unclaimed bags fade as her answers rule them out. Those that stay lit are the
*candidates*, and a yellow sign points to the blank question that would best separate them. At the
*desk*, an agent then gets ranked matches, and a delivery address for each day on which the bag
could land.

There's no server. The page runs on the airport's device, and finished reports stay in that
browser's *register* until an agent erases them.

## Run it

You need Stet, and Node 22.15 or later. Some of the tests need Chromium.

    stet run --watch      # serves the page at http://127.0.0.1:8080
    stet test --scripts   # takes several minutes
    stet prove

Then take one report from the form to a delivery. A test in site/src/app.tests follows these steps.

1. Press **Just looking? Fill in an example**. The form now describes a navy hard case that flew
   from Lisbon through Paris. Eight bags stay lit, and the sign asks "Did you add anything to know
   it by?" Leave that blank.
2. Open **Delivery**. She has two nights at Hotel Tulp in Amsterdam, two in Utrecht and three on
   Texel. A chart shows where a bag would catch up with her, for each day on which it could land.
3. Open **Finish**, and press **Finish report**. Inês Duarte gets her copy, with a reference that
   begins with "AMS-".
4. Press **Hand over to an agent**, type the staff code, **2580**, and press **Unlock**. The desk
   lists the eight bags. CDG 12 is first, with 40 points and the badge "Contents fit", and AMS 03 is
   next, with 22.
5. CDG 12 is still in Paris, and can't be sent today. So press **It's hers** beside AMS 03. The
   report becomes Found, and the bag is to go to Hotel Tulp.
6. Press **Send**, and the report becomes Sent. From 18:00, Dutch time, the day's van has gone, so
   Send is refused until midnight.
7. Press **Delivered**, and then **Yes, it's delivered**. Under **Passenger's form**, her copy now
   says "Your bag has been delivered".

To see an exact match, press **Next passenger** and **Empty the form**, and type the tag KL 482913.
The form answers "A bag with this tag is in Paris."

## Rules that must always hold

A proof covers every input to a function in site/src/rules, for calls that return. What the screens
pass to those functions and draw from them is only tested. So are saving, reading Dutch time, and
recognizing her phone, her email or the staff code. No rule rests on a check at run time unless it
says so, though some indexes, sums and dates keep a guard.

### A blank or unsure answer never rules out a bag

A near answer keeps a bag too, such as navy for black, a tag with one slip, or a ribbon that may
have come off. Her flights rule out bags that are held off her route. An agent *sets a bag aside* by
marking it "Not hers" or giving it to another report.

**It's proved** that only an agent's decision, or a sure answer that doesn't fit, rules out a bag.
So her own bag remains while her sure answers are true of it, unless it's set aside, and marking
more answers "Not sure" loses none. A bag that's set aside is ruled out unless it has her tag, and
one that she's been given never is. An unreadable tag rules out nothing. Nor do her flights, until
all are in the timetable, they reach Amsterdam, and she says Yes to where they begin. New flights
clear that Yes.

**Only tests** check which answers fit a bag, storing and joining up her flights, asking about the
right city, and that No asks for her earlier flight.

### An exact tag number always ranks first

The number is on her receipt from check-in, and if it has ten digits, the first is ignored. Answers
earn a bag points. A guess earns half, and a wrong guess costs none.

**It's proved** that every bag with her tag tops the desk's list, whatever her other answers,
whoever holds it, and even if she's unsure of the number. Bags with "Contents fit" follow, then the
other candidates, and then the rest if the agent asks for them, each by their points. Ties between
bags without the badge stay as they were logged. Each bag is rightly marked as having her tag or as
ruled out.

**Only tests** check reading a number and the inventory, adding up points, and the order across the
table's pages. They also check that a tie between badges goes to a candidate, and then to the lower
number.

### The desk never hides a bag that has earned "Contents fit"

**It's proved** that a bag has this badge just when two different entries of hers match two
different things in it, she's sure of her list, her bag isn't found, and this one isn't set aside.
The form's twelve suggestions don't count. Every such bag is listed, even if it's ruled out, though
not always on the first page.

**Only tests** check drawing the badge, which she never sees, and comparing her words, where a miss
can hide a bag. A loose match is enough. A suggestion is known whatever its case or the spaces
around it, but "running shoes", "shoe" and "Laptop." are her own words. An entry that names two
things is one entry, and so are two that differ only in case or spaces. Points go by the bag's
things, and the badge adds none. So "sardines" and "tinned sardines" find one, while "bicycle" finds
a bicycle helmet and pump, but earns no badge alone.

### The passenger is never shown another bag's contents

**It's proved** that changing her list never changes which bags are candidates, and that a match
names only things that she listed. It does tell the desk which bags hold those.

**The compiler checks** that only unclaimed.stet and ranking.stet can read the contents, and that
only the desk's matches lead to their functions. It would allow a new public constant, or a second
copy of unclaimed.txt. So **a script** builds the page without the matches, from two lists of
contents, and expects the very same files.

**Only tests** would see contents that were copied by hand. They check that her screens name nothing
that's logged in a bag, and look the same whether or not her things are in one. They also check the
desk's lock, and that none of her screens shows its code.

### No delivery is proposed to an address she will already have left

Couriers come in the evening, and take from none to five days, by region, so nothing goes to a place
on the day that she checks out. If no address can be reached, the bag is kept at the airport. Days
go by Dutch time. From 18:00 a landing counts as the next day's, and before 05:00 "tonight" is the
night that has already begun. The search ends 21 days after her first night.

**It's proved** that a delivery falls on a night that she sleeps there, that the courier has time,
and that no earlier day would do. From 1970 to 9900, the soonest landing day is the first whose van
hasn't left. Her copy has the same days and stops as the agent's schedule. Once her bag is found,
she's only promised a night that hasn't passed, at the place where she'll sleep. Send fixes that
address and evening, and is refused before the landing day or if no address can be reached. A sent
bag is Call courier just when she won't be at that exact address and region, or the night is over,
and then she's promised nothing.

**Only tests** check the made-up travel times, summer time, that an open page keeps up to within a
minute, and that the screens show that promise and no other.

### Her stays are in order of date, each has a night, and none overlap

Nights before or between stays have no address, and home begins at the last checkout. A new stay is
one night from then, or from tonight if that's later. One that she has slept at can be cut short to
end today, or earlier if it's her last. Undo puts back all the stays that were removed while it was
on offer, but refuses one whose nights have been taken since.

**It's proved** that every trip keeps this rule, and that a refused change alters nothing. Adding or
removing a stay moves no other. New dates change no other stay's checkout, and take nights only from
the next, if it isn't over. A stay that she has slept at can't be removed, or itself be given
another arrival. No stay is put onto nights that have gone, unless she adds nights to that very
stay. New dates are never refused if they keep to these rules, lie ahead and span at most 365
nights.

**Only tests** check a new form's dates, adding a stay, Undo, the reasons for refusing, and that a
report saved with counts of nights keeps its dates.

### No bag is held by two reports, and no report holds two bags

**It's proved** that this holds of every register that the page can make or read. A bag is given
just when it's free, the report has none, and the agent was asked about each other report with its
tag. A delivered bag is never given again, even once its report is erased. Only a bag that hasn't
been sent is released, only one that has is marked delivered, and only a Searching or Delivered
report is erased. A decision changes no other report, and a refused one changes nothing.

**Only tests** check that each decision is judged by what's saved at that moment, in any tab, what
the desk asks and answers, and that only the desk says who holds a bag.

### Nothing that a passenger does shows, changes or loses a report that's been put away

Next passenger asks first, in the same words for every report. It then puts away a report that has a
reference, and erases any other. Find my report, on the empty form, brings one back. No reference is
ever in the page's address.

**It's proved** that a report is found only by its reference, with its phone or email or the staff
code. Keeping a report changes no other, undoes no decision, and leaves a delivered one as it was. A
new reference is none that a kept or an erased report has.

**The compiler checks** that her screens reach the register only through site/src/form, and that
only the desk can make a decision.

**Only tests** check comparing references, that the form is emptied only once its report is saved,
that nothing of it then shows, and that the form takes no change to a delivered report.

### Once a report has a whole name and contact on file, it always has

A name and a phone number or email address are the only required answers. Until Finish report
accepts new ones, the desk, the cover and Find my report go by the old. What she has typed stays in
its fields, and Next passenger drops it.

**It's proved** that the register keeps this rule, that typing changes neither once she has a
reference, and that finishing takes what she typed just when it's whole. The form's side is
**checked on every change**.

**Only tests** check what counts as whole, and which details each screen shows.

### After ten minutes, nothing that one visitor left shows to the next, or gets into her report

A report is *covered* after ten minutes without a press or a key. A wheel's scrolling isn't a press.
It's also covered if the clock is set back to a minute or more before her last press, or if it was
saved before there was a cover. Its phone, its email or the staff code uncovers it, but unlocking
the desk doesn't. An empty form isn't covered, but loses any refused date and offer of Undo. Find my
report closes after ten minutes without typing.

**It's proved** that a form is covered by then unless it's empty, with nothing even half entered,
and that a new form never is. A press, a change or a wrong entry leaves a covered report as it was.
A form that's empty again, after a change or when it's read from storage, is a new form in every
way, its dates included.

**Only tests** check hearing her presses, and that nothing of a covered report shows, after a sleep,
a reload or in another tab. They also check that a blank never uncovers it, that no key brings up
Stet's own notice of what was last typed, and that an empty form's screen keeps nothing.

### Back, Forward and the cover never lose what leaving a field would have saved

A date, flight or thing is saved at Enter, or when she leaves its field. Back, Forward, the cover,
and opening or using another tab save it too, and judge a date by the night on which she typed it.
If a date is refused, she's told why unless the report is covered. After Enter or leaving, it stays
in its field as "not saved", so that she can change the other date too, and so move a stay into any
free nights.

**It's proved,** of the step that saves it, that a thing is then on her list, that dates which
aren't refused are her stay's, and that a refusal changes nothing else. The step doesn't put off the
cover.

**Only tests** check that each field reports what it holds, that the step is taken, and how a flight
is saved.

### The highlighted question is the most useful one

Each candidate in turn is supposed to be hers, and a question is credited with the most bags that
one true answer would then rule out. Flights are credited as if she flew direct, which flatters
them. She's pointed to the contents when no question about the outside would help.

**It's proved** that the question counts as blank, isn't marked "Not sure", and has as much credit
as any other such. No true answer rules out more bags than its credit, which for a look is exact. A
found tag is credited with every bag that doesn't carry it, though untagged bags stay lit. While the
report is Searching, the questions go on until none has credit and she has listed her contents or
marked them "Not sure". Only finding a tag that she's sure of ends them sooner.

**Only tests** check adding up the credit, and that flights or a torn-off tag can really earn
theirs. They also check that flights count as blank until she says whether she began there, and that
the sign leaves out bags that are set aside, and asks nothing once hers is found.

## The other rules

The desk lists every finished report, 25 to a page, in this order of states, and then as they were
finished. The order within a state is only tested.

| State | What it means | What an agent can do |
|-|-|-|
| Call courier | The bag was sent, but may miss her. | Send it again, or mark it Delivered. |
| Searching | The report has no bag. | Mark a bag "Not hers", say "It's hers", or erase the report. |
| Found | It holds a bag. The address and evening follow her stays, from the landing day or the next van's day, whichever is later. | Release the bag, or Send it. |
| Sent | The courier has the bag. | Mark it Delivered, even before its evening. |
| Delivered | She can read the report, but not change it. | Erase the report. |

- She can go on changing a finished report until it's delivered, and the desk shows her latest
  answers.
- A bag with her exact tag can't be marked "Not hers". A mark outlasts Release, and an agent takes
  it back among the ruled-out bags.
- A bag gets a new landing day each time that it's given. For Send, that day begins at midnight.
  Send doesn't ask first, and can't be taken back.
- Once the search is over, a report is still listed as Searching, and can still be given a bag.
- The desk locks ten minutes after it's unlocked, or if the clock is set back to a minute or more
  before that. It also locks when a report comes onto the form or leaves it, unless the agent has
  just erased that one.
- Case and spaces don't count when she gives a reference, a phone number or an email address to get
  her report back, but hyphens do. The staff code may have spaces around it, but only Find my report
  takes "25 80".
- Enter keeps a flight as she typed it, and a suggestion takes a click or an arrow key. Her numbers
  may be in any script's digits.

## Limits

These faults are known.

- "in-ear headphones", "plug-in electric razor" and plurals such as "diaries" and "trophies" match
  nothing, which can hide a bag.
- The browser's undo and redo can bring back a staff code in a Find my report that's left open.
- Enter doesn't save a refused date once the stay in its way is removed. She has to type it again.
- The desk can cut off a matched thing, as it does at 1024 pixels.
- With a register that can't be read, the desk only says "No report has been finished yet." The old
  one is kept under `missing-bag-register.unread`, and an empty one begins.
- She's told that her tag is found even if that bag has gone.
- The desk's switch for ruled-out bags doesn't go back to the first page.

These come from running in a browser, with no server.

- The staff code and the made-up contents are in the page's script, and guesses aren't limited. A
  report that's covered or put away is still in the browser's storage. A real airport would need a
  server.
- That storage holds some 10,000 reports. When it's full, a decision is refused, and a report stays
  on the form. With 5,000, a key takes 6 ms, as it does with none, and a decision takes a quarter of
  a second.
- If two tabs save within a few milliseconds, one change can be lost. A browser that's killed can
  lose its last minute, and a reload may lose what's typed but not entered.
- The page can't erase what the browser's autofill remembers, so turn that off on the device.
- Stet's pages are experimental, and this one has only been tried in Chromium.

## The code

| In site/src | What's there |
|-|-|
| rules/ | These are the rules and their claims, with no vars or views. The bags are in unclaimed.txt. |
| form/ | This is the form's state. Begin with report.stet, which saves it. Each other file has one job. |
| cabinet.stet, steps.stet, airport_clock.stet | These keep the register, the step that's showing, and the time. |
| views/ | These are the passenger's screens. The desk draws those in views/shared/ too. |
| desk/ | These are the agent's screens, and casework.stet carries out the decisions. |

Tests lie beside what they check, and share views/helpers.tests and desk/agent_helpers.tests. The
script that looks for leaked contents is in test/.

The page uses Stet's look, tabs, MultiSelect, data table, dialog, toasts and tooltips. It leaves out
extra/sortable, since stays go by date, and extra/undo, since only a removed stay needs undoing and
a toast does that. It leaves out extra/panes, since the two columns scroll as one page and stack on
a phone. The desk refuses in a dialog, since a toast could outlast its lock.
