# Licensed update deliveries

`deliveries` keeps a publisher's documents and its customers' licenses in one segmented history on disk. For each customer it cuts a sealed package of additions, replacements and removals since their last confirmed delivery, or a full copy if that's smaller. It also applies packages, on the customer's side.

## Try it

Build it with `stet build`, which writes tmp/main. Then:

```sh
mkdir tmp/demo && cp tmp/main tmp/demo/deliveries && cd tmp/demo

./deliveries init store --name north
./deliveries append store - --at 2026-01-01 <<'END'
{"op":"publish","id":"uksc-1","court":"UKSC","subjects":["tax"],"decided":"2025-11-20","text":"Appeal allowed.\n"}
{"op":"publish","id":"ewca-7","court":"EWCA","subjects":["tax"],"decided":"2025-12-18","text":"Appeal dismissed.\n"}
{"op":"license","customer":"acme","grants":[{"courts":["UKSC"],"subjects":"all"},{"courts":"all","subjects":["tax"],"delay_days":30}]}
END

./deliveries cut store acme --at 2026-01-02    # a full copy, with just uksc-1
./deliveries download store acme 1 -o 1.package
./deliveries apply copy 1.package              # the customer runs this
./deliveries confirm store acme 1

./deliveries cut store acme                    # an update: ewca-7's delay is over
./deliveries download store acme 2 -o 2.package
./deliveries apply copy 2.package
./deliveries show copy ewca-7
```

## Commands

| Command | What it does |
|-|-|
| `init STORE [--name NAME] [--segment-size N]` | Makes an empty store, whose name is for good, with 4,096 entries to a segment by default |
| `append STORE FILE [--at TIME]` | Adds all of a file's instructions, or none. `-` is standard input |
| `cut STORE CUSTOMER [--at TIME] [--full]` | Seals the customer's next package, and says how many segments it read |
| `download STORE CUSTOMER NUMBER [-o FILE]` | Checks a package and copies it out |
| `confirm STORE CUSTOMER NUMBER [--back] [--at TIME]` | Records that the customer has applied it. Going back to an earlier package takes `--back` |
| `erase STORE ID [--at TIME]` | Destroys a document's old texts, recalls their packages, and says who may still hold them |
| `status STORE`, `log STORE` | Print the customers, and the history |
| `verify STORE` | Checks every file of the store |
| `apply FOLDER PACKAGE` | Brings a customer's copy up to date |
| `receipt FOLDER`, `list FOLDER`, `show FOLDER ID` | Print a copy's last package, its documents, and one text |

Reports are lines of JSON. A TIME is a date or an RFC 3339 time, and is now by default. The exit code is 1 for a refusal, 2 for a wrong command line, and 3 for a file that's damaged or can't be read or written.

Each line that `append` reads is a JSON object, with one of these for its `op`:

| `op` | Fields | Meaning |
|-|-|-|
| `publish` | `id`, `court`, `subjects`, `decided`, `text`, and optionally `order_lifted` | Adds a document, or corrects one |
| `classify` | `id`, `court`, `subjects`, `decided` | Changes its classification, and keeps its text |
| `withdraw` | `id` | Takes it out of the collection |
| `license` | `customer`, `grants` | Sets a customer's whole license. An empty list ends it, and is refused if there's no such customer |

A batch ends where its input does, so **write an export to a file before you append it.** If a program that's piping into `append` dies between two lines, the lines so far are committed.

A license allows what any of its grants allows. A grant needs `courts` and `subjects`, each a list or `"all"`, and one shared subject is enough. It may have `from` and `to`, the first and last dates of decision, and `delay_days`, counted from when a document was published.

A license with grants makes a new customer if its name is new, and **nothing can tell that from a misspelling**, which leaves the real customer with their old license. So check `append`'s report, which lists the customers that the batch made, if there are any: `{"appended":3,"unchanged":0,"new_customers":["acme"]}`. If a report is lost, `status` lists every customer, with the newest last.

A store's name goes in the header of each of its packages, under the seal, and in the receipt. A copy belongs to the store of its first package, and `apply` refuses a package from any other. Having no name counts as a name of its own. **Two stores with the same name, or with none, can't be told apart,** so give each one its own, and above all a test store.

**A store can't tell that it was restored from a backup,** and gives the numbers of the packages cut since then to new ones. So each customer who has had a package since the backup has to apply a new full copy to a new folder: `cut --full`, `apply` and `confirm`. First append again whatever the backup lacks, or that copy will follow the old documents and licenses.

**Restore a store or a copy by moving a whole folder into place,** as in `mv store store.old; mv backup store`, or by switching a link. A command that's running then finishes in the folder that it began with, here store.old, or fails with exit code 3 and no report. Either way it leaves the new one alone. A command begins when it opens the folder, which is the first thing that it does. The file that you give `download -o` is the exception: it's replaced wherever its path leads, even in another store or a copy.

**Copying a backup's files into the folder itself isn't safe while a command runs.** A command looks at `head`, or a copy's `documents`, before it saves or deletes each file, and fails with exit code 3 if that has changed. But it can still write over a file that was copied before `head` was, or between that look and the end of the save. And if the copying comes before it has taken the lock, or between an erase's two steps, it goes on with what it then finds.

## When a copy is behind your record

**Use `--back` if you confirmed a later package than the customer applied, or if they've restored their copy from a backup.** Their copy then refuses each new update, since it starts from a package that they don't have. Say that you confirmed 5, and they're at 4:

```sh
./deliveries receipt copy                      # the customer runs this: "number":4
./deliveries confirm store acme 4 --back
./deliveries cut store acme                    # an update from 4, unless a full copy is smaller
```

- The package needn't have been confirmed before. `status` shows it as `confirmed`, and `log` shows the entry like any confirmation.
- Repeating the command records nothing. It's refused for a later number, a package that doesn't exist, or a customer who has confirmed none.
- Packages keep their numbers and bytes, and you can confirm any later one as usual, even 5.
- **Look at `status` afterward if you've ever erased a text.** The earlier package may leave them with it, which makes them a holder, as described below.
- Once a confirmation has gone back, a build from before `--back` can't open the store. Customers need no new build.

## When a court orders a text erased

Say that uksc-1, from the example above, has to be redacted. **First correct or withdraw it,** since an erase keeps the current text. Then erase:

```sh
./deliveries append store - <<'END'
{"op":"publish","id":"uksc-1","court":"UKSC","subjects":["tax"],"decided":"2025-11-20","text":"Appeal [redacted].\n"}
END
./deliveries erase store uksc-1
# {"id":"uksc-1","texts":1,"recalled":[{"customer":"acme","number":1}],"holders":["acme"]}

./deliveries download store acme 1             # refused: it has been recalled
./deliveries status store                      # acme's line ends with "holds_erased":["uksc-1"]

./deliveries confirm store acme 2              # acme is still a holder: 2 left the old text alone
./deliveries cut store acme
./deliveries download store acme 3 -o 3.package
./deliveries apply copy 3.package              # the customer runs this
./deliveries confirm store acme 3              # now acme is cleared
```

- `texts` counts the different texts that this run erased: all that the document has had, except any with its current text's bytes. Other documents keep theirs, even identical ones.
- `recalled` has the packages that this run recalled, which are those that add or replace the document with an erased text. They're deleted, and refused for good, but can still be confirmed. Later packages are just what they would have been.
- A package is also recalled if its file is lost or its header is damaged, and only the header could show that it has no erased text. Any other failure to read that header stops the erase with exit code 3, before it has done anything.
- `holders` has the customers whose last confirmed package, or any later one, leaves their copy with a text that was erased after it was cut. If they've confirmed none, all of their packages count. Send each of them a new package, and confirm it.

**If an erase doesn't report, run it again.** It may have been recorded, with its packages refused and `verify` passing, and still have files to destroy. The second run destroys them, and reports no texts or packages, which `log` has. An erase needs room for a copy of each file of texts that it changes, one at a time.

**Don't name a file of your own as the store does.** An erase takes these in `texts/` and `packages/` for leftovers, and may delete them:
- A number of exactly eight digits, such as `00000007` or `20260102`, or a longer one that doesn't start with 0.
- An unfinished save of such a file, such as `.00000007.5bedc133e5925f92.saving~`. That's a dot, the number, a dot, 16 hex digits in lower case, perhaps `-` and a count, and `.saving~`.

It leaves every other file alone. It never removes a folder, and no folder in `texts/` or `packages/` stops it, whatever its name. But no command, an erase included, can close a segment while a folder has that segment's name in `segments/`.

**An erased text is kept from coming back,** as it would from an old export. A `publish` of a text that was ever erased from that id refuses its whole batch, unless it's the document's current text as of that line. **Only the same bytes under the same id are caught,** so the text gets in if it has another id, or differs by as much as a space. A backup from before the erase doesn't know of it either.

If the order is lifted, publish the text again with `"order_lifted":true` on its line. That counts for that line alone. It's a new text, and the erase stands.

**What's out of reach:**
- Backups and snapshots. Restoring one brings the texts back, so correct the document and erase it again there.
- Packages that were downloaded, or were already being downloaded, such as 1.package here, and customers' copies. A customer who has been cleared may still have kept an old package, so pass the order on.
- Disk space that has been freed, which may hold the old bytes until it's used again.
- Files that you put in the store's folder yourself.

The history also keeps the document's id, classifications, sizes and checksums, so keep names out of ids.

## How it works

- **The store.** `head` has the customers, the open segment and a summary of each closed one, and replacing it commits a command. The files in `segments/` never change once they're committed, and only an erase changes those in `texts/` and `packages/`.
- **A cut** skips a segment written since the last confirmed delivery if its summary of courts, subjects and dates is outside both the old license and the new. It skips an older one if the summary shows that the two agree about all of it, delays included. So more is skipped when related documents are appended together.
- **A license** is indexed once for each cut, so a document meets only the grants that list its court or its subjects, or list neither. A grant that hasn't changed since the last confirmed delivery is passed over in old segments, once its delay for them is over.
- **A package** is a line of JSON for its header, one for each change in order of id, and one for its seal, which is the SHA-256 of all that comes before. After an addition or a replacement come `size` bytes of text and a newline.
- **An erase** commits its entry first. Then it deletes the recalled packages and whatever killed commands left behind, and replaces each file of texts with one that has zeros where the erased ones were. A `download` or `verify` that it overtakes starts again.
- **A copy** is one file, which `apply` rewrites and `show` reads through, so both take time in proportion to the copy.

With a million documents and 2 GB of text, the import took 7 s and a full copy 8 s and 900 MB of memory. An update of 1,000 documents was cut in 0.01 s, and applying any package to that copy took 6 to 8 s. With 300,000 documents, 600 MB of text and 6,000 packages, an erase took 1 s. Among a million short documents, a license of 80 grants in 400 courts, or of 19,000 subjects, took 2 to 3 s for a full copy and under 0.5 s for an empty update.

## What's proved

The claims are measured against src/meaning.stet, which says what a history means by going through all of it. They cover what a command decides to do. The next section says what they leave out, which is mostly reading and writing the files.

**Licenses**
- A grant allows a document exactly when its court, a subject and its date are covered and its delay is over. Under one license, waiting never takes a document away.
- A cut never fetches the text of a version that the customer's license doesn't allow at the cutoff. A cutoff is never ahead of the machine's clock, and no entry is dated before an earlier one.
- `append`'s report has just the customers that its batch made, once each and in the order that it made them. No command makes a customer by ending a license. Printing the report, and that such an ending refuses its whole batch, are only tested.

**The history**
- Each change to a document starts from that document's last version. A correction or a new classification doesn't restart its delay.
- Each package is recorded with the license that held when it was cut, and the true number and size of the documents that this allowed. Only a package that has been cut is confirmed.
- No command changes a store's name.
- A new package or file of texts never gets the file number of one that's in use.

**A confirmation**
- A customer's last confirmed number goes down only by `confirm --back`, which never raises it.
- A `confirm` that succeeds leaves the package that it names as the last confirmed one. It adds one entry, or none if that was so already.
- The claims below hold after going back too. So the next package has a new number, and is planned from the package that was named, or as a full copy.

**A cut**
- It plans exactly the changes between what the customer was entitled to at their last confirmed delivery and what their latest license allows at the cutoff, each once and in order of id. A full copy has exactly what's allowed. Skipping segments makes no difference to either. Texts count as the same if their sizes and SHA-256s are.
- The header has the store's name and the true number of documents. An update is never larger than the full copy would be. A full copy is cut only if it's smaller, `--full` is given, or the customer has confirmed no package.
- Planning an update never opens a segment that every grant of the old license and the new one misses. A grant misses a segment whose documents are all from other courts, all on other subjects, all too early, all too late or all within the delay. For a segment from before the last confirmed delivery, a grant also doesn't count if it's unchanged and its delay for that segment was already over.
- Planning a full copy is a separate pass, which never opens a segment that every grant of the latest license misses.

**A download** sends nothing until the file has been found to have the seal that the history records for that customer and number. No two of a customer's packages have the same number.

**An erase**
- Once it's recorded, it picks for destruction exactly the document's earlier texts, except any with the bytes of the text that's current. It also picks any that an earlier erase of that document covered.
- It decides to recall exactly the packages that leave a copy with a text that it's erasing, with two exceptions: one that's recalled already, and one that's known to be an update that leaves the document alone.
- A download that starts after a package's recall never opens that package.
- Its `holders`, and the `holds_erased` that's worked out for `status`, follow the rule for `holders` under "When a court orders a text erased" exactly, whatever has been confirmed, taken back or published since.
- It prints its report only after the step that destroys has succeeded.

**Publishing an erased text**
- No command changes a document's text to one that was ever erased from it, unless the line that it has just read is a `publish` of that id with `order_lifted`. Texts count as the same if their SHA-256s are.
- A well-formed `publish` is refused on this ground only if its text was erased from that id, isn't the current one, and the line doesn't lift the order. Reading the field, the message, and that the refusal takes the whole batch with it, are only tested.

**Applying a package**
- The check that `apply` makes lets in exactly these: a full copy for an empty folder, and a later package with the same store's name and customer that's a full copy or starts from the copy's last one. The copy is written only after that check, by one save.
- A copy never takes a package from a store with another name. The check gives that reason before any other, and nothing is saved.
- The new copy gets each document that the package adds or replaces, and none that it removes. An update also keeps every other document as it was, and a full copy keeps none. A change is rejected as not fitting just when it adds a document that's there, or replaces or removes one that isn't.

## Where the proofs stop

- **At the store's files.** The claims about the history, a cut's plan, a download, an erase and publishing an erased text suppose that the head, a segment and an index read back as what the last commit stood for. Saving them and finding them again is only tested.
- **At which folder is changed.** The compiler checks that no file is changed or locked by its path, apart from `download`'s output, but only by way of an open folder. That a command opens its folder just once, and notices when `head` or `documents` is written over, is only tested.
- **At what the history knows.** The claims go by the packages and confirmations that the store has recorded. So a wrong confirmation can hide a holder. So can restoring the store from a backup, which also lets a package's number be used twice.
- **At a package's bytes.** A cut is proved as far as its plan, and `apply` from the records that it has parsed to the documents that it writes out. Writing and parsing those, the texts and the seal are only tested. So are checking a seal, that a download sends the bytes that were checked, that a record takes up the size that was worked out, and that a copy's receipt has the customer, number and seal of its last package. So it's a test, and no single proof, that follows a document from `append` to a customer's copy.
- **At what a command is asked for.** It's only tested that a command acts on the arguments that you gave it, that an instruction records the change that it describes, and that a valid command succeeds.
- **At what an erase does to the files.** Zeroing one piece of a file is proved to change just the bytes that it's told to. It's only tested that no file has the erased texts afterward, and that every other text and every package that wasn't recalled survives. Nothing is proved about which other files it deletes as leftovers.
- **At what an erase records.** It's only tested that it records an entry whenever there's a text to erase, counts the texts, and lists the packages that it has decided to recall. So are telling an update from a full copy by its header, finding that header lost or damaged, and printing `status`.
- **At relevance.** A segment that mixes courts and subjects may be read and turn out to have nothing for the customer. Nothing is proved about how long a cut takes, even one that skips every segment. Nor is it proved that a segment is skipped when a rewritten grant allows just what it did there.

## What's only tested, or checked as it runs

- **Tested against a plain model,** byte for byte, on random histories: each package, repeated downloads, and that an applied package leaves exactly the licensed documents. The histories have ids and names with quotes, control characters and letters outside ASCII, texts that look like a package's own lines, and cutoffs at the end of a delay or a second before it. With erases among them, the model also gives each report, each holder, every later package and what's left in the files. They also have old texts that are published again, with and without `order_lifted`. Some histories also have wrong confirmations, `--back` and copies that are restored from a backup.
- **Tested by simulation:** kills, power cuts and failing disks during each command that writes, and pairs of them at once. Also a power cut after each command that only reads, a file that's written over while it's being read, a `download` or `verify` during an erase, an erase after a command that was interrupted, and a store or a copy that's moved, relinked or deleted at each step of a command that writes.
- **Tested by example:** damaged and forged files, a store and a copy from before there were names, stores from before there were erases and before `--back`, the way out after a restored backup, two ids with the same hash, a collection of 100,000 documents, an erase among 300,000, an erase among folders and names that are nearly the store's own, and the time that a cut takes for twelve long licenses.
- **Checked on every read:** the SHA-256 of the head, a segment, an index, a text, a package or a copy. A package or a copy is checked whole, and then again as each block is used, so a command stops if the file changes under it. `apply` also checks that records are in order, and the number of documents that it leaves. The exception is `erase`, which reads only a package's header, and copies the texts that stay without checking them.

NOTES.md has the finer rules.
