# Notes

## Open questions
- Should `download -o` refuse a file in another store or in a copy? It replaces one, which goes against rule 15. But the ticket that gave that rule also said to leave REVIEWS.md's gap 21 as built, so it's left.

## Rules that must always hold
1. After I apply a package, I hold exactly the documents that my license allows at its cutoff, in their latest form, including those that became mine without being edited.
2. A package never contains text that its customer's license doesn't allow at its cutoff.
3. Every download of a package gives the same bytes, whatever has happened since, unless an erase has recalled it. Then it's refused for good.
4. I get a full copy whenever that's smaller than the update.
5. A cut reads only the segments that may bear on its customer, and skipping the others never changes the package.
6. A command happens completely or not at all, and what it has acknowledged survives a crash or a power cut. An interrupted erase may be recorded and still have files to destroy, and running it again destroys them.
7. A package that's damaged, out of turn or someone else's is refused, and leaves my copy as it was.
8. A batch never makes a customer without telling me, and ending a license never makes one.
9. My copy never takes a package from a store with another name, and the refusal leaves it as it was.
10. Once an erase has reported, the store neither keeps nor hands out what it erased, even after a power cut.
11. An erase never harms a current text, another document or a package that it didn't recall, and never changes a later package.
12. Every customer who may still hold an erased text is shown to me.
13. A confirmation goes back only when I give `--back`.
14. After it has, the next package applies to a copy at the package that I named, and leaves exactly the licensed documents.
15. A command never changes a store or a copy other than the one that it began with.
16. An erased text comes back under its id only when I say that the order was lifted.
17. An erase deletes only files that are named as the store's own.

## Other rules
- Ids and the names of courts, subjects, customers and stores are compared exactly, and can't be empty.
- Times are whole seconds in UTC, and a day of delay is 24 hours. A time can't be in the future or before the history's latest entry, so a cutoff is always the end of the history.
- A batch ends where its input does. If the program that's piping it in dies between two lines, the lines so far are committed.
- A batch is dated when `append` starts to read it, and other changes to the store wait until its input ends. So a program that pipes into `append` mustn't itself cut or confirm.
- A delay runs from a document's entry into the collection. A correction or a new classification doesn't restart it. To delay a judgment that replaces a placeholder, withdraw the placeholder first: a document that's withdrawn and published again is new.
- A back catalogue counts as new unless it's appended with an earlier `--at`.
- A document with no subjects is allowed only by a grant of all subjects. The order of a document's subjects doesn't matter.
- A license takes effect when it's appended, and lasts until the next. A longer delay takes back the documents that haven't yet served it.
- A customer stays one after their license has ended, and counts from the line that makes them. So a license can be ended again, or in the batch that began it.
- An instruction that changes nothing isn't recorded. One with an unknown field, or that classifies or withdraws a document that isn't in the collection, refuses its whole batch.
- A new classification is sent as a replacement. A removal has only the id.
- Every cut seals a new package, even if nothing has changed. An update wins a tie in size.
- A seal is a SHA-256, and no signature. A package isn't encrypted either, so it has to travel by a channel that the customer trusts.
- An old package can still be downloaded after a withdrawal or a smaller license. It's judged by the license at its own cutoff.
- Packages can be left unconfirmed or skipped. A confirmation is taken on trust, with or without `--back`.
- A confirmation can go back to a recalled package, which stays recalled.
- Going back makes a customer a holder if that package, or any later one, leaves their copy with an erased text. That's so even if they had been cleared, or the erase never listed them.
- An update applies only to a copy whose last package is the one that it starts from. If a confirmation was lost, confirm the package that `receipt` names, and cut again. If the copy is behind the last confirmation, apply the packages that it missed, or confirm its last one with `--back` and cut again.
- A full copy applies to an empty folder, or to any earlier copy with the same store's and customer's names. To replace a lost or damaged copy, `cut --full` and apply it to a new folder.
- A sound package from another store is refused for that reason, whatever else is wrong with it. A store with no name can't be given one later.
- Applying a copy's last package again, or repeating the last confirmation with or without `--back`, succeeds and changes nothing. Such a repeat may be dated before the history's latest entry, but not in the future.
- `apply` needs its package in a file, and not a pipe. `download -o` replaces any file outside its own store.
- A command prints its report after it has made its change, so the change stands even if the report can't be written. If that was an `append`, only `status` and `log` show the customers that it made.
- A command that has the lock fails with exit code 3 if anything else changes `head`, or a copy's `documents`, even just its time.
- An `apply` that began with no folder fails with exit code 3 if it would change a copy that has appeared there since, even one that another `apply` made. Run it again.
- A store can't tell that it was restored from a backup, so `verify` passes, and it reuses the numbers of the packages cut since. Each customer who has had one of those applies a new full copy to a new folder.
- Only `erase` deletes from a store. Without one, withdrawn texts and old packages stay.
- An erase counts a text once, however often the document had it. An empty text counts too.
- If only a package's header can tell a full copy from an update that leaves the document alone, an erase recalls the package when its file is missing, or doesn't start with a header for that customer and number. A folder in the file's place counts as missing. Putting the file back doesn't undo that. Any other failure to read it stops the erase with exit code 3, before anything is recorded.
- An erase with nothing left to erase may be dated before the history's latest entry, so the same command can finish an interrupted one. It still can't be in the future.
- An erase that succeeds removes every text file and package that a killed command left uncommitted, whichever documents they have. It leaves alone a link or a pipe with such a name.
- Lifting an order doesn't make the store forget it. Once the text has been replaced or withdrawn, publishing it takes `order_lifted` again.
- Publishing an erased text again clears no holder. Confirming a package that was cut after the erase does, even if it leaves them with the same bytes.
- A download that has opened its package before an erase recalls it runs to its end.
