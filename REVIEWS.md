# Reviews

## 2027-01-09, independent review

**Tried.** All five reports, rounded and exact, against a separate model on 3,000 random seasons of
up to 14 players and 25 events, with ties in any order: no differences. Each rule's number at its
limit, the calendar's ends, cut and doubled files, links, pipes, time zones and a closed output: no
panics. Twenty-year histories with up to 5,000 players, 2,000 absences, 100 fading steps or ties of
200. Pasted names. The library, from another project. Each gap that README.md and NOTES.md name.

### Bugs, both since fixed

1. **A pasted name splits one player in two, with no warning.** With one invitation, Ann Lee beats
   Bo at one event and is second to him at another that day, where her name has a no-break space.
   They're level, so she should be invited, or the file refused as it is for "ann lee". The program
   prints two "Ann Lee" rows, of 54.00 and 37.80, and invites only Bo. A doubled space, a zero-width
   space, a direction mark or a byte-order mark does the same. In an event's name, they let the
   event be counted twice. A name of only such marks passes as not blank.
2. **No other project can use the library.** SPEC.md asks for one, but `stet add DIR club/pinball`
   says "The source has no `pinball.stet`", and an import by path is refused. README.md's sample
   only compiles inside src/.

### For the owner to decide, all since answered

NOTES.md has the rules that the owner chose. At the time, the program did what NOTES.md said, or the
spec was silent, but a user could be hurt. The figures are from example/circuit.json on 2027-01-09,
when the line is 157.10.

1. **Should `target` print its conditions?** Hana is told "top 4" at Frostbite 2027. Tied for fourth
   with Finn she has 149.37, and fourth of four after no-shows she has 141.07. The report doesn't say
   that it means an untied finish in the full field.
2. **Should "Entries left" count bookings?** Dara is shown 1, which is already booked for Frostbite
   2027. If she uses it on January 16, every report is refused until the booking is taken off.
3. **Should a second absence keep the better protected rank?** Dara is protected at rank 1. Without
   her booking, a two-day absence on January 2 and 3 leaves her protected at rank 6, outside the
   invitations. It also gives her two new entries.
4. **Should an absence of someone who's in no event be refused?** One for "Darra" is accepted, and
   Dara's protected rank is missing from the standings. It's only noticed once she tries to use it.
   Likewise "O'Neil" and "O’Neil" are two players. A list of the circuit's players would stop both.
5. **Should an absent player hold an invitation?** Away for all of 2027, Eli is still invited in
   second place, and Finn in fifth isn't, though Eli can't be entered.
6. **Should the standings warn of an event that's over but has no finish?** On March 1 they leave
   out Frostbite 2027 silently, and Dara's protected entry for it stays spent.
7. **Should near ties be marked?** 33 1/3 and 33.33 both print as 33.33, and one may be invited and
   the other not. Only `--exact` shows why.

Time grows with the square of one player's live results. If 70 regulars play 2,400 events and results
never fade to 0, a report takes 14 s. With results gone after two years it takes 2 s.

## 2027-01-09, second independent review, after seats and newcomers

**Tried.** All six reports, rounded and exact, against a separate model on 4,000 random seasons of up
to 12 players and 16 events, with newcomers, absences, championships, declines and playoffs: no
differences, and the same files refused. The numbers in `newcomers` and `qualifying` at their limits,
the calendar's ends, cut and doubled files, a link and a pipe: no panics. Seats and newcomers through
the library, from another project. Names in other alphabets. Each gap that README.md and NOTES.md
name. A report takes up to 15 s on 10,000 events of 60 among 20,000 players, with 500 absences.

### One bug, since fixed

1. **A Turkish name in capitals splits one player in two, with no warning.** Take the rules in
   example/circuit.json, with one invitation, no absences and just these events:

       {"name": "One", "table": "local", "first_day": "2026-12-01", "last_day": "2026-12-01",
        "finish": [["Yılmaz"], ["Bo"]]},
       {"name": "Two", "table": "local", "first_day": "2026-12-01", "last_day": "2026-12-01",
        "finish": [["Bo"], ["YILMAZ"]]}

   The file should be refused, as it is for "Yilmaz" and "YILMAZ", since README.md and NOTES.md say
   that names which differ only in case are the same. Spelled one way, Yılmaz is level with Bo on
   91.80, and invited. But `standings --on 2027-01-09` exits with 0, prints Yılmaz on 54.00 and
   YILMAZ on 37.80, and invites only Bo. "İpek" and "ipek" split too. So do events: one that's listed
   as both "Kış Kupası" and "KIŞ KUPASI" is counted twice, and `results` can't find the first by the
   second spelling.

### For the owner to decide, all since answered

The owner had 2, 3 and 7 changed, and kept the rest. At the time, the program did what README.md or
NOTES.md said, or they were silent, but a user could be hurt. The figures are from
example/finals.json unless another file is named.

1. **Should a newcomer's rate be cut to their band without a word?** This is the open question in
   NOTES.md. In example/circuit.json, drop the band from 0 points and add `"newcomers": {"events": 2,
   "percent": 1}`. All seven first-timers at Frostbite 2025 add 0%, so it's worth 50%, where the ticket
   gives 57%. Nothing says that the rate wasn't used.
2. **Should a championship's entry list go by its seats?** With `seats` 5, Hana and Gus each have a
   seat. Enter the five who are seated, and `entries` says "no" under Invited for both. It goes by
   `invitations` and the ranks on the eve, and so says "yes" for Eli, if he's entered after declining.
3. **Should `target` and `entries` list the events that aren't counted,** as `standings` and `seats`
   do? Enter Ana, Dara and Finn in Finals. On February 5, with Frostbite 2027 over but not recorded,
   Finn is told that he needs "none" and is invited. Once it's recorded as Ben, Cleo, Hana, Gus, Ana,
   Dara, Ivo, Finn, he needs "top 2" and isn't. Neither report warned of it.
4. **Should a one-day absence excuse a player from `min_events`?** Cleo has too few events. Give her
   an absence on January 2 and put her in `protected`. She takes Finn's seat, and her row shows 1 event
   and no "(protected)" to say why, since that rank is no better than her own.
5. **Should a protected player who goes away again have the file refused?** Give Dara a new absence
   from February 15 to March 1. Every report is refused, even if she's in `declined`, where Ben is
   just shown as `away`. Taking her out of `protected` mends it. A new absence that's over before the
   event, such as January 12 to 14, is refused as well.
6. **Should recording a finish ever have the file refused for someone who declined?** Put Zoe, who's
   in no other event, in both `entrants` and `declined` at Finals. That's accepted. Record a finish
   without her, and every report is refused until she's taken out of `declined`. Rule 13 in NOTES.md
   says that the list doesn't change, but its rule on `declined` asks for this refusal.
7. **Should "Days left" stop at a later absence?** In example/circuit.json, drop Frostbite 2027 and
   have Dara away again from January 10 to December 31. On January 9 she's shown 1 entry left, none
   booked and 140 days, but she's away for all of them, and a booking has the file refused.
8. **Should more lookalikes count as one name?** "Ann-Marie" with a pasted hyphen (U+2010 or U+2011)
   is a second player, and the two rows look the same. So are "O´Neil" with an acute accent, and
   "ΝΙΚΟΣ" beside "Νίκος". A list of the circuit's players would stop all of these, and the bug above.

## 2027-01-09, third independent review, of what the second left out

**Tried.** The file's syntax: repeated keys, nulls, odd numbers and dates, and other encodings. Bad
command lines, and a file replaced while it's read. Events, absences and tied names in 200 orders.
22,000 respellings by case or accent, across Unicode, and every control, format and space character.
An organizer's slips, such as a wrong year or an event entered twice. Saving a history through the
library and reading it back. No panics, and nothing wrong but the bug below. Of the respellings, only
the second review's Turkish bug got through, and it's still there.

A field of 50,000 takes under a second, whether untied, all tied or in ties of every size to 315. With
100 fading steps and 1,200 events of 60, `fading --days 365` takes 13 s. Through the library, getting
every event's `payouts` takes 1 s for 2,400 events, and 14 s for 9,600.

### One small bug, since fixed

1. **An unseen control character splits one player in two.** In example/circuit.json, put U+007F
   after "Ben" in the finish of Multiball May, either as it is or as `"Ben\u007f"`. The file should be
   refused, as it is for U+200B there, since README.md and NOTES.md say that names which differ only in
   invisible marks are the same. Spelled one way, Ben is fourth on 157.10, and invited. But
   `standings --on 2027-01-09` exits with 0, prints "Ben" on 103.80 and "Ben�" on 71.00, and invites
   Finn in his place. That "�" is the only sign. All 59 control characters that aren't spaces split a
   name, such as a stray backspace (`\b`) or U+009D from a wrong encoding. A copy of Harvest Flip with
   U+007F after its name is counted as well, with no sign in the standings, and also costs Ben his
   invitation. A name of only U+007F is accepted, though NOTES.md refuses one with nothing to see.

### For the owner to decide, all since kept as they are

The program does what README.md or NOTES.md says here, or they're silent, but a user could be hurt.
The figures are from example/circuit.json on 2027-01-09, unless another file is named.

1. **Should a finish that's dated after today get a warning?** Mistype the last day of Multiball May
   as 2027-05-16. The standings leave it out, and Dara is invited in place of Ben. It isn't listed as
   not counted, since it hasn't ended. A first day that's a year early passes too: Harvest Flip is then
   worth 68% in place of 82%.
2. **Should an event that's entered twice, under two names, get a warning?** Copy Harvest Flip as
   "Harvest Flip 2026", with the same days and finish. Both count, and Finn takes Ben's invitation.
3. **Should events that pay nothing end a player's time as a newcomer?** The ticket says so, but a
   host can still pad a field. With `"newcomers": {"events": 2, "percent": 0}`, 20 first-timers add
   nothing to Frostbite 2027, which is worth 90%. Tie them in two warm-ups on January 29, with an
   empty table, and it's worth 130%.
4. **Should `seats` say that its cutoff is still to come?** In example/finals.json, move the cutoff to
   January 30. Three weeks before that, the list says `seat` and `alternate 1` just as a final one does.
5. **Should a refusal for two spellings say where they are?** With its accent typed two ways, the whole
   message is `"Zoë" is also spelled "Zoë"`. It names no event, and doesn't show the difference.
6. **Should two people be able to be "Weiß" and "Weiss"?** They're refused as one name's spellings.
7. **Should a pasted name print cleanly?** If Ana is always pasted between U+202A and U+202C, as from a
   phone's contacts, the file is accepted, but the standings print her as "�Ana�".
