# Notes

## Rules that must always hold
1. After I apply a package, I hold exactly the documents that my license allows at its cutoff, in their latest form, including those that became mine without being edited.
2. A package never contains text that its customer's license doesn't allow at its cutoff.
3. Every download of a package gives the same bytes, whatever has happened since, unless an erase has recalled it. Then it's refused for good.
4. I get a full copy whenever that's smaller than the update.
5. A cut reads only the segments that may bear on its customer, and skipping the others never changes the package.
6. A command happens completely or not at all, and what it has acknowledged survives a crash or a power cut. An interrupted erase may be recorded and still have files to destroy, and running it again destroys them.
7. A package that's damaged, out of turn, someone else's or from a store with another name is refused, and leaves my copy as it was.
8. A batch never makes a customer without telling me, and ending a license never makes one.
9. A confirmation goes back only when I give `--back`. The next package then applies to a copy at the package that I named.
10. Once an erase has reported, the store neither keeps nor hands out what it erased, even after a power cut.
11. An erase never harms a current text, another document or a package that it didn't recall, and never changes a later package. It deletes only files that are named as the store's own.
12. Every customer who may still hold an erased text is shown to me.
13. An erased text comes back under its id only when I say that the order was lifted.
14. A command never changes a store or a copy other than the one that it began with. The exception is the file that I name for `download -o`, which is replaced even if it's in another store or a copy.

## Other rules

### Names and times
- Ids and the names of courts, subjects, customers and stores are compared exactly, and can't be empty.
- Times are whole seconds in UTC, and a day of delay is 24 hours.
- A time can't be in the future. Nor can it be before the history's latest entry, except to repeat the last confirmation or an erase that has nothing left to erase.

### Batches and licenses
- A batch is dated when `append` starts to read it, and other changes to the store wait until its input ends. So a program that pipes into `append` mustn't itself cut or confirm.
- An instruction that changes nothing isn't recorded. One with an unknown field, or that classifies or withdraws a document that isn't in the collection, refuses its whole batch.
- A document that's withdrawn and published again is new, and so is a back catalogue unless it's appended with an earlier `--at`. To delay a judgment that replaces a placeholder, withdraw the placeholder first.
- A document with no subjects is allowed only by a grant of all subjects. The order of a document's subjects doesn't matter.
- A license takes effect when it's appended, and lasts until the next. A longer delay takes back the documents that haven't yet served it.
- A customer stays one after their license has ended, and counts from the line that makes them. So a license can be ended again, or in the batch that began it.

### Packages and copies
- Every cut seals a new package, even if nothing has changed. An update wins a tie in size.
- A new classification is sent as a replacement. A removal has only the id.
- A store's name is in each package's header, under the seal, and in the receipt. A copy belongs to the store of its first package, and having no name counts as a name. A sound package from another store is refused for that reason, whatever else is wrong with it.
- Only `erase` deletes from a store. So an old package can still be downloaded after a withdrawal or a smaller license, and is judged by the license at its own cutoff.
- To replace a lost or damaged copy, `cut --full` and apply it to a new folder.
- Applying a copy's last package again succeeds and changes nothing.
- `apply` needs its package in a file, and not a pipe.

### Confirmations
- Packages can be left unconfirmed or skipped, and a confirmation is taken on trust. If one was lost, confirm the package that `receipt` names, and cut again.
- Repeating the last confirmation, with or without `--back`, succeeds and records nothing.
- `--back` can name any earlier package, even one that was never confirmed. It's refused for a later number, a package that doesn't exist, or a customer who has confirmed none.
- `log` and `status` show going back as any other confirmation. Any later package can then be confirmed as usual.
- Once a confirmation has gone back, a build from before `--back` can't open the store. Customers need no new build.
- A recalled package can still be confirmed, and stays recalled.

### Erases
- An erase counts a text once, however often the document had it. An empty text counts too. An earlier text with the current one's bytes stays.
- An erase that finishes an interrupted one reports no texts or packages. `log` has them.
- An erase reads a package's header only if nothing else can show that it has no erased text. The header counts as lost or damaged if the file is missing, is a folder, or doesn't start with a header for that customer and number. Any other failure to read it stops the erase with exit code 3, before anything is recorded.
- An erase that succeeds removes every text file and package that a killed command left uncommitted, whichever documents they have. It takes regular files with these names, in `texts/` and `packages/`, for the store's own:
  - A number of exactly eight digits, such as `00000007`, or a longer one that doesn't start with 0.
  - An unfinished save of such a file, such as `.00000007.5bedc133e5925f92.saving~`. That's a dot, the number, a dot, 16 hex digits in lower case, perhaps `-` and a count, and `.saving~`.
- An erase never removes a folder, and none in `texts/` or `packages/` stops it. But no command can close a segment while a folder has that segment's name in `segments/`.
- `order_lifted` counts for its own line alone, and the erase stands. The text can be published again without it only while it's the document's current one.
- Publishing an erased text again clears no holder. Confirming a package that was cut after the erase does, even if it leaves them with the same bytes.
- A download that has opened its package before an erase recalls it runs to its end.

### Commands that are disturbed
- A command begins when it opens its folder, which is the first thing that it does.
- A `download` or `verify` that an erase overtakes starts again.
- A command prints its report after it has made its change, so the change stands even if the report can't be written.
- A command that has the lock fails with exit code 3 if anything else changes `head`, or a copy's `documents`, even just its time. It looks before it saves or deletes each file. So a backup that's copied in place can still be written over, if a file comes before `head` does or during a save. If the copying comes before the lock is taken, or between an erase's two steps, the command goes on with what it finds.
- An `apply` that began with no folder fails with exit code 3 if it would change a copy that has appeared there since, even one that another `apply` made. Run it again.
