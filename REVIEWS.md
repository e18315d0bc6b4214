# Reviews

## 8 Jan 2027, at 7825ae0

I read the rules, the state and the screens, and drove the built page in Chromium. I tried the badge
with odd words, 1,002 things, paging, print and a phone's width. I also tried double clicks, two desks
at once, full storage, Undo, dates up to the year 9999, a bag's way from Found to erased, and the cover
after a clock jump and after ten real minutes. No proved claim failed. Times are Dutch.

### Bugs, worst first

**1. A passenger inherits the last visitor's dates from a form that looks empty.**
- Input: on Fri 8 Jan at 22:00, open Delivery, type "H" as the address of stay A, delete it, and walk
  away. (One night more and then one night fewer does the same.) On Sat 9 Jan at 10:00 the next
  passenger finds the form uncovered and blank, with 48 bags lit. She gives stay A as Hotel Tulp,
  Amsterdam area, and home as Rua Nova 9, Rest of Europe. She picks Hard case and Navy, and finishes.
- Right: stay A is tonight, Sat 9 to Sun 10, a bag that lands today goes to Hotel Tulp, and the search
  runs to Sat 30. That's what an untouched form gives, and nothing that a stranger did should stay in
  her report.
- Seen: stay A is Fri 8 to Sat 9, and she's "Home, from Sat 9 Jan". Every day's bag goes to Rua Nova 9,
  and Send dispatches AMS 03 there while she's in Amsterdam. The search ends on Fri 29. If she notices,
  she can't move or remove stay A: "That would move nights that have passed". She can add nights or a
  stay, but the search stays short. If the form is next used on 30 Jan, her new report says at once that
  "The 21 days of searching are over, so the bag now counts as lost."

**2. "in-ear headphones" aren't headphones, so the desk hides a bag that holds two of her things.**
- Input: Backpack, Red, and the contents "tablet" and "in-ear headphones". Finish, and open the desk.
- Right: IST 36 holds a tablet and headphones, so it's first, with "Contents fit" and 10 points. It is
  for "over-ear headphones".
- Seen: the desk lists only FRA 22 and LIS 28. Likewise "plug-in electric razor" doesn't find AMS 01's
  electric razor, so with "gray suit" that bag gets 14 points and no badge, and not 20 and the badge.

**3. Some ordinary plurals find nothing, which also costs the badge.**
- Input: Hard case, Navy, and the contents "diaries" and "sardines".
- Right: CDG 12 has the badge and 26 points, as it does for "diary". Other plurals, such as "dresses"
  and "scarves", match their singulars.
- Seen: 20 points and no badge. With "trophies" and "tracksuit", FRA 23 holds both and isn't listed.

**4. Contact details that the form refuses still replace her good ones.**
- Input: finish the example, and press Change contact details. Enter "06 12", and press Finish report,
  which says "Please give a whole phone number or email address". Then press Next passenger.
- Right: a kept report has a name and a way to reach her, which README.md calls required.
- Seen: her email is gone. The desk shows "Inês Duarte · 06 12" with no warning, and Find my report
  refuses ines@example.com. If she blanks both fields, the desk lists a report with no name or contact.

### For the owner to decide

These follow the tickets or README.md, but could hurt a passenger.

- **Should one entry earn the badge?** "laptop charger" alone gives it to AMS 03, which holds a laptop
  and a phone charger. Yet "sardines and green dress", as one entry, doesn't give it to CDG 12.
- **Should loose matches count toward it?** A navy hard case with t-shirts, jeans, wool sweater, running
  shoes, rain jacket, swimsuit, beach towel, phone charger, sandals, sun hat, black dress and hiking boots
  gives 14 bags the badge. One is a golf bag, for its golf shoes and rain jacket. Four of them are on the
  table's second page, and Print has only the page that's showing.
- **Should a suggestion with a full stop count as her own words?** "Laptop." and "Shoes." give two bags
  the badge, and "Laptop" and "shoes" give none.
- **Should the ruled-out switch go back to the first page?** With "goggles" and "wool socks" on a navy
  hard case, turn it off on page 5. The desk shows rows 11 and 12, and the badge is a page back.
- **Should she be told that her tag is found when that bag has gone?** Deliver AMS 02 to another report,
  and then enter KL 730265. The sign says "We've found your tag in Amsterdam" and stops asking, so she
  isn't pointed to her bag's looks or contents. Tag numbers do get reused.
- **Should a released bag stay where it landed?** SIN 46 is given on Fri 8, and lands on Mon 11. Released
  and given again on Tue 12, it lands on Fri 15, and a bag can't be sent before its landing day.
