# Reviews

## 2027-01-08, at 0ccd036

Unless a case says otherwise, it's Monday, March 1, 2027, with $300, and $1,000 of pay every two weeks from March 11.

**What I tried.** I read all the rules and views, and drove the page in the simulated browser and in Chromium:
- About 100 odd lines, generated runs of them, a pasted line of 48,000 characters, dates in the year 0, and 20 sessions of random clicks. None panicked.
- Usuals beside bills, patterns, Undo and a change of time zone, and at four phone sizes.
- The proved rules for part, early and carried payments, with evening on and off, and for matching the bank. The receipt always added up.
- A bill that's deleted and listed again, 400 days away, full storage, and a saved diary and a backup that were cut short.

### Bugs, worst first

1. **A tap that's waiting for a choice turns into a purchase by itself, and the bill is charged twice.**
   - Input: start with $800. Jot `rent 500 jan 5` and `rent 500 feb 5`, and press "Make it a bill". Tap **Rent $500.00**, and choose "Settles Rent due Fri, Mar 5", or choose nothing. Press Mark paid on the Rent row, and Save. The page still says "Rent $500.00 isn't added yet", so press Add.
   - Right: $300 is left. README.md says that such a tap adds nothing until you choose how to count it, and no purchase was chosen. SPEC.md says that a reserved bill is never charged twice. A typed `rent 500` in the same place says "Rent was last paid today", and Add does nothing.
   - Seen: the question and the choice vanish, and the preview becomes a purchase, "Leaves you $200.00 short". Add records it, and the page says "You're $200.00 overdrawn."
2. **`a coffee` takes an old price after you catch up on an earlier day.**
   - Input: `coffee 5 yesterday`, `coffee 4 feb 20`, and then `a coffee`.
   - Right: $5.00. README.md says "the price of the last one", and the last coffee was yesterday's. The usual's button says "Coffee $5.00" at that moment.
   - Seen: $4.00 is recorded, and the button then changes to "Coffee $4.00" too.
3. **A payment on the 30th of each month can become a bill on the 28th, for good.**
   - Input: `loan 90 nov 30`, `loan 90 dec 30` and `loan 90 jan 30`. Press "Make it a bill", and mark each month paid.
   - Right: due February 28, March 30 and April 30, since every payment was on the 30th.
   - Seen: due February 28, March 28 and April 28.
4. **A rupee sign that stands apart is taken for a name.**
   - Input: `₹ 50` twice, and then `chai ₹ 20` and `chai 20`.
   - Right: the one usual is Chai. README.md says that a purchase you didn't name is never a usual, and `chai $ 20` is read as "Chai".
   - Seen: the one usual is named "₹". The first chai is saved as "Chai ₹", so Chai isn't offered.

### For the owner to decide

Most of these are gaps that README.md or a claim names. I saw each, and each could cost a user money or mislead him.

1. **Should a tap ask about a listed bill that has nothing set aside?** Jot `phone 40 jan 12` and `phone 40 feb 12`, and press "Make it a bill". Typing `phone 40` would settle the March 12 bill, but a tap on **Phone $40.00** is a purchase, unasked. On payday the $40 is set aside again, with only a small "Was it…?" under it. Likewise, a second tap on Rent just after it's paid is a $500 purchase, where a line would ask.
2. **Should more lines be asked about?** The preview is the only warning for these:
   - `I got paid 1000`, `just got paid 1000` and `sam gave me 20` are purchases. `refunded sam 20` and `no-refund ticket 40` are money in.
   - With $500 of Rent and $90 of Car insurance reserved, `landlord 250`, `landlord 1000`, `rent? 250` and `insurance 45` are purchases, and the bills stay reserved in full.
   - Of two numbers, the one with cents is the amount. So `dinner 20 and 3.50 tip` is $3.50, `gas 40 at 3.59` is $3.59, and `coffee 4.50 lunch 12` is $4.50.
   - A day in a name beats the day that's given. `Ruby Tuesday 25 today` is dated February 23. That's before the balance, so no money leaves.
3. **Should the amount choose between two paydays?** With $850 due from Cafe on March 3 and a $1,000 Paycheck on March 4, `got paid 1000` is taken for Cafe's pay, unasked. The Paycheck is still expected.
4. **Should a part payment follow its bill to any new date?** Pay $200 of March 5's $500 Rent, and change "Next due" to April 5. April's rent then has only $300 owing.
5. **Should a tap leave the money when the clock has gone back a day?** Begin a diary in Tokyo on March 1, and open it where it's still February 28. A tap on **Coffee $4.50** is taken to be in the balance, so $300 is still left. A line would show a ticked checkbox for that, but a tap shows nothing.
6. **With no payday, should 61 days of bills be set aside?** With $1,100 and $500 of Rent due on March 20, the page plans 30 days, but sets aside April 20's rent too. That leaves $3.34 today.
7. **Should the sample ask before it replaces a diary that can't be read?** One press of "Look around a sample diary" ends the offer to download it, even after the sample is discarded.
8. **Should purchases with no name make a pattern?** `5 feb 15`, `5 feb 22` and `5` bring up "Is Purchase a bill?"
