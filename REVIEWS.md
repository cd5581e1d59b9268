# Reviews

## 2027-01-09, independent review

**Tried.** All five reports, rounded and exact, against a separate model on 3,000 random seasons of
up to 14 players and 25 events, with ties in any order: no differences. Each rule's number at its
limit, the calendar's ends, cut and doubled files, links, pipes, time zones and a closed output: no
panics. Twenty-year histories with up to 5,000 players, 2,000 absences, 100 fading steps or ties of
200. Pasted names. The library, from another project. Each gap that README.md and NOTES.md name.

### Bugs, both since fixed

1. **A pasted name splits one player in two, with no warning.** With one invitation, Ann Lee beats
   Bo at one event and is second to him at another that day, where her name has a no-break space.
   They're level, so she should be invited, or the file refused as it is for "ann lee". The program
   prints two "Ann Lee" rows, of 54.00 and 37.80, and invites only Bo. A doubled space, a zero-width
   space, a direction mark or a byte-order mark does the same. In an event's name, they let the
   event be counted twice. A name of only such marks passes as not blank.
2. **No other project can use the library.** SPEC.md asks for one, but `stet add DIR club/pinball`
   says "The source has no `pinball.stet`", and an import by path is refused. README.md's sample
   only compiles inside src/.

### For the owner to decide, all since answered

NOTES.md has the rules that the owner chose. At the time, the program did what NOTES.md said, or the
spec was silent, but a user could be hurt. The figures are from example/circuit.json on 2027-01-09,
when the line is 157.10.

1. **Should `target` print its conditions?** Hana is told "top 4" at Frostbite 2027. Tied for fourth
   with Finn she has 149.37, and fourth of four after no-shows she has 141.07. The report doesn't say
   that it means an untied finish in the full field.
2. **Should "Entries left" count bookings?** Dara is shown 1, which is already booked for Frostbite
   2027. If she uses it on January 16, every report is refused until the booking is taken off.
3. **Should a second absence keep the better protected rank?** Dara is protected at rank 1. Without
   her booking, a two-day absence on January 2 and 3 leaves her protected at rank 6, outside the
   invitations. It also gives her two new entries.
4. **Should an absence of someone who's in no event be refused?** One for "Darra" is accepted, and
   Dara's protected rank is missing from the standings. It's only noticed once she tries to use it.
   Likewise "O'Neil" and "O’Neil" are two players. A list of the circuit's players would stop both.
5. **Should an absent player hold an invitation?** Away for all of 2027, Eli is still invited in
   second place, and Finn in fifth isn't, though Eli can't be entered.
6. **Should the standings warn of an event that's over but has no finish?** On March 1 they leave
   out Frostbite 2027 silently, and Dara's protected entry for it stays spent.
7. **Should near ties be marked?** 33 1/3 and 33.33 both print as 33.33, and one may be invited and
   the other not. Only `--exact` shows why.

Time grows with the square of one player's live results. If 70 regulars play 2,400 events and results
never fade to 0, a report takes 14 s. With results gone after two years it takes 2 s.
