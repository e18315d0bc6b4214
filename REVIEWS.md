# Reviews

Bugs 1, 4, 5 and 6 are fixed, and so is the erased tag in bug 7. Bugs 2, 3, 8 and 9 are open, and so is
the staff code in bug 7. The owner has settled all the questions, and README.md has the rules.

## 8 Jan 2027, at 7825ae0

I read the rules, the state and the screens, and drove the built page in Chromium. I tried the badge
with odd words, 1,002 things, paging, print and a phone's width. I also tried double clicks, two desks
at once, full storage, Undo, dates up to the year 9999, a bag's way from Found to erased, and the cover
after a clock jump and after ten real minutes. No proved claim failed. Times are Dutch.

### Bugs, worst first

**1. A passenger inherits the last visitor's dates from a form that looks empty.**
- Input: on Fri 8 Jan at 22:00, open Delivery, type "H" as the address of stay A, delete it, and walk
  away. (One night more and then one night fewer does the same.) On Sat 9 Jan at 10:00 the next
  passenger finds the form uncovered and blank, with 48 bags lit. She gives stay A as Hotel Tulp,
  Amsterdam area, and home as Rua Nova 9, Rest of Europe. She picks Hard case and Navy, and finishes.
- Right: stay A is tonight, Sat 9 to Sun 10, a bag that lands today goes to Hotel Tulp, and the search
  runs to Sat 30. That's what an untouched form gives, and nothing that a stranger did should stay in
  her report.
- Seen: stay A is Fri 8 to Sat 9, and she's "Home, from Sat 9 Jan". Every day's bag goes to Rua Nova 9,
  and Send dispatches AMS 03 there while she's in Amsterdam. The search ends on Fri 29. If she notices,
  she can't move or remove stay A: "That would move nights that have passed". She can add nights or a
  stay, but the search stays short. If the form is next used on 30 Jan, her new report says at once that
  "The 21 days of searching are over, so the bag now counts as lost."

**2. "in-ear headphones" aren't headphones, so the desk hides a bag that holds two of her things.**
- Input: Backpack, Red, and the contents "tablet" and "in-ear headphones". Finish, and open the desk.
- Right: IST 36 holds a tablet and headphones, so it's first, with "Contents fit" and 10 points. It is
  for "over-ear headphones".
- Seen: the desk lists only FRA 22 and LIS 28. Likewise "plug-in electric razor" doesn't find AMS 01's
  electric razor, so with "gray suit" that bag gets 14 points and no badge, and not 20 and the badge.

**3. Some ordinary plurals find nothing, which also costs the badge.**
- Input: Hard case, Navy, and the contents "diaries" and "sardines".
- Right: CDG 12 has the badge and 26 points, as it does for "diary". Other plurals, such as "dresses"
  and "scarves", match their singulars.
- Seen: 20 points and no badge. With "trophies" and "tracksuit", FRA 23 holds both and isn't listed.

**4. Contact details that the form refuses still replace her good ones.**
- Input: finish the example, and press Change contact details. Enter "06 12", and press Finish report,
  which says "Please give a whole phone number or email address". Then press Next passenger.
- Right: a kept report has a name and a way to reach her, which README.md calls required.
- Seen: her email is gone. The desk shows "Inês Duarte · 06 12" with no warning, and Find my report
  refuses ines@example.com. If she blanks both fields, the desk lists a report with no name or contact.

### For the owner to decide

These follow the tickets or README.md, but could hurt a passenger.

- **Should one entry earn the badge?** "laptop charger" alone gives it to AMS 03, which holds a laptop
  and a phone charger. Yet "sardines and green dress", as one entry, doesn't give it to CDG 12.
- **Should loose matches count toward it?** A navy hard case with t-shirts, jeans, wool sweater, running
  shoes, rain jacket, swimsuit, beach towel, phone charger, sandals, sun hat, black dress and hiking boots
  gives 14 bags the badge. One is a golf bag, for its golf shoes and rain jacket. Four of them are on the
  table's second page, and Print has only the page that's showing.
- **Should a suggestion with a full stop count as her own words?** "Laptop." and "Shoes." give two bags
  the badge, and "Laptop" and "shoes" give none.
- **Should the ruled-out switch go back to the first page?** With "goggles" and "wool socks" on a navy
  hard case, turn it off on page 5. The desk shows rows 11 and 12, and the badge is a page back.
- **Should she be told that her tag is found when that bag has gone?** Deliver AMS 02 to another report,
  and then enter KL 730265. The sign says "We've found your tag in Amsterdam" and stops asking, so she
  isn't pointed to her bag's looks or contents. Tag numbers do get reused.
- **Should a released bag stay where it landed?** SIN 46 is given on Fri 8, and lands on Mon 11. Released
  and given again on Tue 12, it lands on Fri 15, and a bag can't be sent before its landing day.

## 8 Jan 2027, a second review, at 5beb39a

The code hasn't changed, so bugs 1 to 4 stand. I drove the built page in Chromium, looking at what the
first review left: half-typed and refused entries, Back and its page cache, the browser's undo keys, the
date picker by keyboard, touch, and widths from 320 to 1280 pixels. I also tried four foreign locales and
time zones as summer time begins, blocked storage, a report saved with counts of nights, printing in dark
mode, and searching for accented names. Some 2,000 random actions gave no error, no bag held twice and no
delivery on a wrong night. No proved claim failed. Each input begins on Fri 8 Jan at 14:00, Dutch time.

### Bugs, worst first

**5. A typed checkout is dropped by Back or by the cover, and the bag goes to a place that she has left.**
- Input: fill in the example, go through the steps by their Next buttons, and finish. Press the browser's
  Back, to Delivery. Type 13 Jan as Texel's checkout, with no Enter, and press Back again, or else walk
  away until the report is covered. On Tue 12 at 14:00, give her AMS 03 and Send it.
- Right: she leaves Texel on Wed 13, so it goes to Lisbon on Fri 15. README.md says that a typed date is
  saved when she leaves its field, and only allows for a word being lost on reload.
- Seen: the field says "not saved" while she's in it, as for any date that's being typed. Then the date
  is gone, with no message. The bag is Sent to Texel for Thu 14. "violin", typed in Contents, is lost in
  both ways too.

**6. What a stranger typed on an empty form is never covered, and joins the next passenger's report.**
- Input: on a new form, type "insulin pump" in Contents, with no Enter, and walk away. A day later the
  next passenger presses Flights, picks Hard case under Bag, and finishes.
- Right: after ten minutes she can't read what someone else packed, and her report has no contents.
- Seen: the words still show, and there's no Next passenger button. Her first press saves them, and the
  desk gives her contents as "insulin pump". "KL 1406", left in the flights field, becomes her flight.

**7. Undo and redo bring back an erased tag number, and a staff code that was cleared.**
- Input: on a new form, type the tag KL 482913. Press Next passenger, and Empty the form. A day later,
  click the tag field, press Ctrl+Z twice, and then Ctrl+Shift+Z.
- Right: the field stays empty, since the dialog said that the report "is erased from this device".
- Seen: it reads "KKL 482913". This didn't happen with a report that had been finished or covered.
- Likewise, an agent enters 2580 in Find my report with a wrong reference, and leaves the dialog open.
  Ctrl+Z and Ctrl+Shift+Z put the code back, doubled and masked. Deleting its last four digits and giving
  a kept report's reference opens that report, without its phone or email or knowing the code.

**8. A refused date isn't saved by Enter, even once she has done what the refusal asks.**
- Input: in the example, type 12 Jan as Hotel Tulp's checkout, and press Enter. She's told to change or
  remove the next stay first, so remove Utrecht. Click Tulp's checkout, which still shows 12 Jan, and
  press Enter. Then leave the field.
- Right: Tulp runs from 8 to 12 Jan, since those nights are free, and README.md says that a typed date is
  saved at Enter. A bag that lands on Mon 11 goes to Tulp that evening.
- Seen: it stays "not saved", with no new reason, also after Enter on 12 Jan in the picker. Typing the
  whole date again does save it. If she finishes as it is, Monday's bag goes to Texel on Wed 13.

**9. The desk cuts off the things that a bag matched.**
- Input: finish the example, and open the desk in a window 1024 pixels wide, as on a tablet.
- Right: the agent can read which of her things each bag holds, since that's the evidence for its rank.
- Seen: CDG 12 and CDG 13 both have "Similar item: green d". At 1280, "diary with a red leather cover and
  my initials on the front" ends at "leather". Her whole list is still under her description.

### For the owner to decide

These follow the tickets or README.md, but could hurt a passenger.

- **What should an agent do once the wrong bag has been sent?** Give the example AMS 03, Send it, and
  suppose that she says at the door that it isn't hers. There's no Release, and Erase is refused, which
  leaves Send again or Delivered. Her search can't go on, and AMS 03 can never be given to its owner.
- **Should Send ask first when another bag has her exact tag?** Give the example AMS 03. She then finds
  her receipt, and enters KL 482913. The desk ranks CDG 17 first, with "Exact tag", but one press of Send
  dispatches AMS 03, and that can't be undone.
- **Should hyphens count in her details?** She gave 06-12345678, and Find my report refuses 0612345678.
  It also refuses "AMS 36699" for AMS-36699. The field is masked, so she can't check what she typed.
- **Should the desk's list show that a search is over?** On 20 Feb, reports from 8 Jan are still listed
  as Searching, like new ones, though their 21 days ended on 29 Jan.
