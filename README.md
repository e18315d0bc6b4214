# Missing Bag Report

A form for a passenger in Amsterdam whose suitcase never came. She gives her flights, picks the bag's
looks from drawings, lists what she packed and says where she'll sleep. Beside the form, 48 made-up
unclaimed bags fade as her answers rule them out, and a yellow sign points to the blank question that
would best separate the rest. The finished report gives an agent ranked matches, and a delivery
address for each day on which the bag could arrive.

    stet run --watch    # serves it at http://127.0.0.1:8080, and needs Node 22.15 or later
    stet test
    stet prove

For a quick tour, press **Fill in an example** and follow the yellow sign. Then finish the report, and
open the **Agent's desk** with the code 2580. To see an exact match, type the tag KL 482913.

There's no server: the report stays in the browser until **Start over** erases it. The page is written
in Stet, whose pages are experimental, and has only been tried in Chromium.

## The rules, and how they're kept

The proofs cover the functions in site/src/rules, for calls that return. What the screens show,
saving and the clock are only tested.

**A blank or unsure answer never rules out a bag.** It's proved that a bag is only ruled out by an
answer that she gave, is sure of, and that doesn't fit. It's also proved that her own bag stays as
long as her sure answers are true of it. Which looks pass for each other, and turning flights into a
route, are only tested.

**An exact tag number always ranks first.** This is proved, whatever her other answers, and even if
she's unsure of the number. So is that the ranking drops no bag, and that candidates come next, by
their points. Reading a typed number and adding up the points are only tested.

**The passenger is never shown another bag's contents.** The compiler keeps this one. Contents are
private to the ranking, and package.stet lets only the agent's desk ask for a ranking. So the count,
the belts and the highlighted question can't depend on them, and she can't probe a bag by changing her
list. Even the desk doesn't list a bag's contents, and only says which of her own things resemble
something inside. It's proved that a match names only things that she listed. The desk's lock is only
tested, and is a stage prop: its code is printed on it, and the made-up contents are in the page's
script. A real airport would need a server for both.

**No delivery is proposed to an address she will already have left.** It's proved that a delivery
falls on a night that she sleeps at that address, that the courier has time to get there, and that no
earlier day would do. Leaving out days that have passed, and grouping the days on her copy, are only
tested.

**The highlighted question is the most useful one.** It's proved that it's blank, that she hasn't
marked it "Not sure", and that no other such question tells more pairs of candidates apart. Counting
those pairs is only tested.

## What the brief left open

- Near answers keep a bag: navy for black, a tag with one slip, a ribbon that may have come off. A
  guess earns half the points, and a wrong guess costs none.
- Flights rule out bags that are held off her route, but only once they're all in the made-up
  timetable and join up to Amsterdam. Bags do get misrouted, so an agent can list the ruled-out ones.
- She's pointed to the contents when no question about the outside would help any more.
- Couriers come in the evening, and take from none to five days, by region. So nothing goes to a place
  on the day that she checks out. If no address can be reached, the bag is kept at the airport.
- Days go by Dutch time. After 18:00 an arrival counts as the next day's, and before 05:00 "tonight"
  is the night that has already begun. The search ends 21 days after her first night.
- Each stay begins when the one before it ends, so changing one moves the dates of those after it.
- Only a name and a phone number or email address are required. She can go on changing a finished
  report, and the desk shows the latest.

## The code

| In site/src | What's there |
|-|-|
| rules/ | The rules and their claims, with no vars or views. The bags are in unclaimed.txt |
| report.stet, steps.stet, airport_clock.stet | The page's state |
| views/ | The passenger's screens, and the drawings |
| desk/ | The agent's screens |

It uses Stet's look, tabs, MultiSelect, sortable list, data table, dialog, toasts and tooltips. It
leaves out extra/undo, since only a removed stay needs undoing and a toast does that, and extra/panes,
since the two columns scroll as one page and stack on a phone.
