# Reviews

## 2027-01-08, at f586873
One bug was found, in reading a season's header. No figure was wrong for input that was read correctly.

### Bug: a no-break space in a Windows export's header silently drops the counts or the quotas
The file is a CSV export in Windows-1252, whose `count` heading ends in a no-break space (byte A0), as text pasted from a web page can. That's rare, but the ranger can't see it in the spreadsheet.

```
printf 'date,size,count\240\r\n2027-07-04,2,10\r\n2027-07-04,5,6\r\n' > season.csv
tmp/main --season season.csv -q 6
```

- **Right answer:** 16 parties (50 people), and a chance of 10.42% for a party of 5 under the overrun, or else a refusal that names the heading. README.md says that spaces around values are ignored, and the same sheet saved as UTF-8 (`\302\240`) gives those figures. The same byte after a size is refused, naming its line.
- **What it did:** it ignored the column, and reported 2 parties (7 people) and a chance of 100.00%. There was no warning, and it exited with 0.

A `quota` heading is lost in the same way. With the header `date,size,count,quota\240`, a quota of 6 on both rows and `-q 60`, it says `No day is busy`. In UTF-8 it recommends overrun 2.

### For the owner to decide
1. **Should the report name the columns that it ignored?** A heading of `counts` gives the same wrong 100.00% as above, with no warning. That follows the ticket, which ignores other columns and takes an absent count as 1.
2. **Should a day that may run out of memory get a warning first?** README.md says that large parties are costly, and you ruled that no day is refused. But one more party is enough. `-q 100 1=130 2=300 3=140 4=160 5=70 6=70 7=25 8=35 9=10 10=20 11=5 12=12 13=4 14=4 15=15` took 40 s and 1.6 GB. Adding `20=1` made that 170 s and 6.7 GB. With `25=1` instead, it passed 14 GB in 55 s, and I stopped it. With `25=1` and a quota of 60, it took 32 s and 1.1 GB.
3. **Should a quoted cell that holds what looks like a row get a warning?** In a file edited by hand, ditto marks in a note column, as in the lines `2027-07-04,3,"` and `2027-07-04,4,"`, make one row, so the party of 4 is lost. That's valid CSV, and a spreadsheet's own export would escape the marks.

### What was tried
- 2,000 drawn days and 600 drawn seasons, against a separate exact model. They had quotas up to 26, sizes up to 40, counts up to 10^15, overruns up to 30, 0 to 6 places, and targets beside each usage. Every fraction, rounded figure, yes or no, widest date and recommendation matched, and `--day` matched that day run alone.
- Those seasons had shuffled rows and columns, in UTF-8 with and without a byte order mark and in Latin-1, with notes that held quotes, line breaks and text like a row.
- By hand: a repeated header, a last row cut short, stray quotes, lone CRs (refused), odd dates, numbers at the 64-bit limit, and odd values of `--decimals` and `--target`. Also a link, a pipe and a folder as the file, and a full or closed output.
- A season of a million rows took 2 s, and one of 3,650 days with `--exact` took 1 s. Days like four of the rows in README.md's table took about the time and memory that it gives.

## 2027-01-08, a second review, at b939f40
One more bug was found, again in reading a season's header. The code hasn't changed since the review above, so its bug and questions still stand. No figure was wrong for input that was read correctly.

### Bug: a second byte order mark silently drops a leading `count` or `quota` column
The file is valid UTF-8, and begins with two marks. That's rare, but a script makes one if it reads a spreadsheet's export as plain UTF-8, and writes it out for the spreadsheet again. I made this one with Python's `csv`, reading as `utf-8` and writing as `utf-8-sig`.

```
printf '\357\273\277\357\273\277count,date,size\r\n10,2027-07-04,2\r\n6,2027-07-04,5\r\n' > season.csv
tmp/main --season season.csv -q 6
```

- **Right answer:** 16 parties (50 people), and a chance of 10.42% for a party of 5 under the overrun, as with one mark, or else a refusal. The marks are invisible, so the heading reads `count`. If `date` comes first, such a file is refused.
- **What it did:** it ignored the column, and reported 2 parties (7 people) and a chance of 100.00%. There was no warning, and it exited with 0.

With `quota` first, a quota of 6 on both rows and `-q 60`, it says `No day is busy`, where one mark gives overrun 2. The counts are also lost if a single mark follows an empty line or stands inside the first heading's quotes, or if `count` ends in a zero-width space (U+200B). Unlike the bug above, none of these has a byte that isn't UTF-8.

### For the owner to decide
1. **Should a day that's only just over its quota be quick, even with a large party?** README.md warns about a large quota with a large party, so I haven't called this a bug. But these days have few applications, and seconds would do. Each is 3 people over, and a short exact model in Python gave its chances in 3 ms. `-q 225 1=10 2=20 3=8 4=10 5=4 6=4 7=2 8=2 40=1` has 61 applications, and took about 80 s and 820 MB. `-q 585 1=30 2=60 3=25 4=35 5=10 6=12 7=3 8=5 40=1` has 181, and had printed nothing after 7 minutes, when I stopped it.
2. **Should a second `--season` be refused?** `--season july.csv --season august.csv` reports on August alone, with no warning, since an option's last value counts. In my trial it recommended skip, where both months together gave overrun 2.
3. **Should a target below 1 get a warning?** `-t .9`, meant as 90%, is taken as 0.90%, which only the first line shows. On README.md's first example, it changes the advice from overrun 1 to stop.

### What was tried
- 40,000 drawn CSV files, against a separate reader. They had spaces around quotes, and control characters and backslashes in notes and headings, and over half were cut short or damaged. Each was refused just when it should be, or gave the right numbers of parties and people.
- 4,000 drawn days, against a separate exact model. Most had sizes, quotas or overruns near the 64-bit limit, and 500 had small parties that nearly filled or overfilled the quota. Every fraction, recommendation and refusal matched.
- Ten days just over quotas of 100 to 572, against a second exact model. Every chance matched.
- 354 drawn days with quotas up to 600, with each of the two methods forced in a scratch copy. Both finished within 10 s on 263, and gave the same reports. On those days and 210 more, the program's choice of method was at worst about 4 times slower than the other, where both were timed to the end.
- Seasons with long fractions, with many oversized parties, and with 100,000 dates. None took longer than its days would separately.
- By hand: about 70 odd command lines, odd file names, and the years 0000 and 9999. UTF-16, semicolons, a `sep=` line, a closing Ctrl-Z and the program's own report were all refused as the file.
