# Reviews

## 2027-01-08, at 0ccd036

Unless a case says otherwise, it's Monday, March 1, 2027, with $300, and $1,000 of pay every two weeks from March 11.

**What I tried.** I read all the rules and views, and drove the page in the simulated browser and in Chromium:
- About 100 odd lines, generated runs of them, a pasted line of 48,000 characters, dates in the year 0, and 20 sessions of random clicks. None panicked.
- Usuals beside bills, patterns, Undo and a change of time zone, and at four phone sizes.
- The proved rules for part, early and carried payments, with evening on and off, and for matching the bank. The receipt always added up.
- A bill that's deleted and listed again, 400 days away, full storage, and a saved diary and a backup that were cut short.

### Bugs, worst first

1. **A tap that's waiting for a choice turns into a purchase by itself, and the bill is charged twice.**
   - Input: start with $800. Jot `rent 500 jan 5` and `rent 500 feb 5`, and press "Make it a bill". Tap **Rent $500.00**, and choose "Settles Rent due Fri, Mar 5", or choose nothing. Press Mark paid on the Rent row, and Save. The page still says "Rent $500.00 isn't added yet", so press Add.
   - Right: $300 is left. README.md says that such a tap adds nothing until you choose how to count it, and no purchase was chosen. SPEC.md says that a reserved bill is never charged twice. A typed `rent 500` in the same place says "Rent was last paid today", and Add does nothing.
   - Seen: the question and the choice vanish, and the preview becomes a purchase, "Leaves you $200.00 short". Add records it, and the page says "You're $200.00 overdrawn."
2. **`a coffee` takes an old price after you catch up on an earlier day.**
   - Input: `coffee 5 yesterday`, `coffee 4 feb 20`, and then `a coffee`.
   - Right: $5.00. README.md says "the price of the last one", and the last coffee was yesterday's. The usual's button says "Coffee $5.00" at that moment.
   - Seen: $4.00 is recorded, and the button then changes to "Coffee $4.00" too.
3. **A payment on the 30th of each month can become a bill on the 28th, for good.**
   - Input: `loan 90 nov 30`, `loan 90 dec 30` and `loan 90 jan 30`. Press "Make it a bill", and mark each month paid.
   - Right: due February 28, March 30 and April 30, since every payment was on the 30th.
   - Seen: due February 28, March 28 and April 28.
4. **A rupee sign that stands apart is taken for a name.**
   - Input: `₹ 50` twice, and then `chai ₹ 20` and `chai 20`.
   - Right: the one usual is Chai. README.md says that a purchase you didn't name is never a usual, and `chai $ 20` is read as "Chai".
   - Seen: the one usual is named "₹". The first chai is saved as "Chai ₹", so Chai isn't offered.

### For the owner to decide

Most of these are gaps that README.md or a claim names. I saw each, and each could cost a user money or mislead him.

1. **Should a tap ask about a listed bill that has nothing set aside?** Jot `phone 40 jan 12` and `phone 40 feb 12`, and press "Make it a bill". Typing `phone 40` would settle the March 12 bill, but a tap on **Phone $40.00** is a purchase, unasked. On payday the $40 is set aside again, with only a small "Was it…?" under it. Likewise, a second tap on Rent just after it's paid is a $500 purchase, where a line would ask.
2. **Should more lines be asked about?** The preview is the only warning for these:
   - `I got paid 1000`, `just got paid 1000` and `sam gave me 20` are purchases. `refunded sam 20` and `no-refund ticket 40` are money in.
   - With $500 of Rent and $90 of Car insurance reserved, `landlord 250`, `landlord 1000`, `rent? 250` and `insurance 45` are purchases, and the bills stay reserved in full.
   - Of two numbers, the one with cents is the amount. So `dinner 20 and 3.50 tip` is $3.50, `gas 40 at 3.59` is $3.59, and `coffee 4.50 lunch 12` is $4.50.
   - A day in a name beats the day that's given. `Ruby Tuesday 25 today` is dated February 23. That's before the balance, so no money leaves.
3. **Should the amount choose between two paydays?** With $850 due from Cafe on March 3 and a $1,000 Paycheck on March 4, `got paid 1000` is taken for Cafe's pay, unasked. The Paycheck is still expected.
4. **Should a part payment follow its bill to any new date?** Pay $200 of March 5's $500 Rent, and change "Next due" to April 5. April's rent then has only $300 owing.
5. **Should a tap leave the money when the clock has gone back a day?** Begin a diary in Tokyo on March 1, and open it where it's still February 28. A tap on **Coffee $4.50** is taken to be in the balance, so $300 is still left. A line would show a ticked checkbox for that, but a tap shows nothing.
6. **With no payday, should 61 days of bills be set aside?** With $1,100 and $500 of Rent due on March 20, the page plans 30 days, but sets aside April 20's rent too. That leaves $3.34 today.
7. **Should the sample ask before it replaces a diary that can't be read?** One press of "Look around a sample diary" ends the offer to download it, even after the sample is discarded.
8. **Should purchases with no name make a pattern?** `5 feb 15`, `5 feb 22` and `5` bring up "Is Purchase a bill?"

## 2027-01-08, a second look, at 905015f

The cases start as those above do. I didn't repeat that review's findings.

**What I tried.** I read the rules and views, and looked where the first review hadn't:
- Correcting and deleting earlier payments, changing a schedule after one, and matching the bank around payday.
- About 70 more lines, mostly for their dates and spreads, and patterns with an extra, spread or four-weekly purchase.
- Two tabs with forms open, restoring one backup twice, and the sample on each of 1,500 days.
- In Chromium: double clicks, a held Enter, five browser languages, and sorting, searching and editing 5,000 entries. These showed nothing wrong, and nothing panicked anywhere.

### Bugs, worst first

1. **Deleting a part payment hands out money that's still owed.**
   - Input: start with $800, and monthly Rent of $500 due March 5. Jot `rent 200` and choose "Part of Rent", and then jot `paid rent`, which pays the other $300. In Diary, delete the $200, as you would if it had bounced.
   - Right: $200 is set aside again, and today stays at $30.00. Only $300 of the $500 has been paid, and README.md says that deleting a bill's payment reserves the bill again unless its schedule has changed.
   - Seen: today is $50.00, the page says "No bills are set aside", and Rent is next due on April 5. Nothing warns of it. Correcting the $200 to $20 likewise frees $180.
2. **A date with its weekday, which is how the page writes dates, gives the wrong amount or day.**
   - Input: on Friday, March 12, jot `got paid Thu, Mar 11`. Or on March 10, jot `coffee 4` and `a coffee tue mar 2`, or `taxi 9.50 tue mar 2`.
   - Right: the $1,000 Paycheck, as `got paid mar 11` gives, and a $4.00 coffee or a $9.50 taxi on March 2. Each weekday agrees with its date, and no line gives $11 or $2 as an amount. Refusing the lines would do too.
   - Seen: $11.00 of extra money in named "Got paid Mar", with the Paycheck still awaited. The coffee is "Coffee mar", $2.00, and the taxi is "Taxi mar 2", both dated March 9. Nothing is asked, so the preview is the only warning. A year does the same harm: after `coffee 4 feb 20`, `a coffee feb 26 2027` is $2,027.00.
3. **"You went … over" is too high after a spread purchase.**
   - Input: with $30.00 left today, and evening on or off, jot `groceries 280 over a week`.
   - Right: "You went $10.00 over", since the page counts $40.00 against a day that had $30.00. With evening on, README.md says that it's measured from the level that today had before anything counted against it.
   - Seen: "You went $25.00 over." With evening off, I also saw it say so the next day, with nothing more bought.
4. **A line that README.md calls money in is refused as a sum.** No money is miscounted, and it may be README.md that should change.
   - Input: `dinner 20, +3.50 tip`, or `sam feb 28, +20`.
   - Right: money in. README.md says that a mark between the numbers makes it no sum, and gives the first line as its example.
   - Seen: "There's a + between two numbers."

### For the owner to decide

I saw each of these. README.md names or implies most of them, and each could cost a user money or mislead him.

1. **Should pay that was due by the last balance be added to it, unasked?** On March 11, match your bank at $1,100, which includes the pay, and miss its tick. The page still says "Your number leaves it out". `got paid`, or "Got it" and Save, then makes $2,100, since the checkbox starts unticked. If you do that on March 12, the entry's Edit form has no checkbox to put it right.
2. **Should changing a bill's date forget what was paid?** Pay March 5's $500 Rent from $800, and move "Next due" from April 5 to April 6. Deleting the payment then reserves nothing, and today is $80.00. Move it to March 6 instead, and the paid rent is reserved again, with a $200 shortfall.
3. **Should a small payday end the plan?** Add a $20 "Just once" payday for March 2. With evening off, all $300 is "Left today", though only $20 comes before March 11.
4. **Should a line settle a yearly bill months early?** With Amazon at $139 a year, due August 20, an ordinary `amazon 150` settles it unasked, and it's next due in August 2028.
5. **Should a purchase on the balance's own day have the checkbox?** Match your bank at $288 on March 3, after a $12 lunch. On March 4, `lunch 12 yesterday` leaves $276, and the line offers no way to say that the balance has it.
6. **Should matching your bank offer a bill that money is kept for?** With $1,500, evening on and $950 of Rent due March 12, the rent leaves early and you match $550. There's no Rent to tick, so $300 is still kept, and it stays unpaid.
7. **Should correcting a payment downward still settle its bill?** Correct `rent 500` to $250, and the other $250 is freed, since "This settles the bill" stays ticked. Mark paid keeps the rest set aside unless you tick a box.
8. **Should a form that's open notice another tab's work?** Open Edit on a $4 coffee, correct it to $40 in a second tab, and save a new name in the first: it's $4 again. A yes to an "Erase this diary?" that was left open erases a different diary that another tab has begun since, though the sample's question guards against that.
9. **Should these payments be offered as bills?** Three monthly `gym 30 for a month` never are, and one `netflix 4 feb 6` withdraws the offer for three monthly $15 payments. README.md gives neither rule. Payments on January 4, February 1 and March 1 are offered as monthly from April 1, though four weeks on is March 29.
10. **Should these lines be asked about too?**
    - `dinner 20 and +3.50 tip` and `received parking ticket 60` are money in, and `got my pay 1000` is a purchase.
    - `20 gas pump 4` is $4, `2 coffees` is $2, and `groceries 84 over 1.5 weeks` is $1.50.
    - `taxi on 26 feb 9` is $26 on February 9.
    - `lunch 12.50 2/26`, `lunch 12 (yesterday)` and `concert 40 next month` are all dated today.
