# Licensed update deliveries

`deliveries` is for a legal publisher whose customers each license a different part of its collection, by court, subject and date, and sometimes with a delay on new material. It keeps the documents and the licenses in one history, in a folder called a *store*.

For each customer it *cuts* a sealed *package*, with the additions, replacements and removals since the last package that they confirmed, or a full copy if that's smaller. The customer applies it to their *copy*, which then has exactly the documents that their license allows.

## Make a delivery

Run `stet build` in the project's folder, which writes tmp/main. Then make a store, with two judgments and one customer. Their license has all of UKSC's judgments at once, and other courts' tax cases after 30 days:

```sh
mkdir tmp/demo && cp tmp/main tmp/demo/deliveries && cd tmp/demo

./deliveries init store --name north
./deliveries append store - --at 2026-01-01 <<'EOF'
{"op":"publish","id":"uksc-1","court":"UKSC","subjects":["tax"],"decided":"2025-11-20","text":"Appeal allowed.\n"}
{"op":"publish","id":"ewca-7","court":"EWCA","subjects":["tax"],"decided":"2025-12-18","text":"Appeal dismissed.\n"}
{"op":"license","customer":"acme","grants":[{"courts":["UKSC"],"subjects":"all"},{"courts":"all","subjects":["tax"],"delay_days":30}]}
EOF
# {"appended":3,"unchanged":0,"new_customers":["acme"]}
```

A delivery takes four commands. You cut a package and download it, the customer applies it, and you confirm that they have:

```sh
./deliveries cut store acme --at 2026-01-02    # a full copy, with just uksc-1
./deliveries download store acme 1 -o 1.package
./deliveries apply copy 1.package              # the customer runs this
./deliveries confirm store acme 1

./deliveries cut store acme                    # an update, since ewca-7's delay is over
./deliveries download store acme 2 -o 2.package
./deliveries apply copy 2.package
./deliveries confirm store acme 2
./deliveries show copy ewca-7
# Appeal dismissed.
```

## Commands

| Command | What it does |
|-|-|
| `init STORE [--name NAME] [--segment-size N]` | Makes an empty store, whose name can never change |
| `append STORE FILE [--at TIME]` | Adds a file's whole batch of instructions, or none of it. `-` is standard input |
| `cut STORE CUSTOMER [--at TIME] [--full]` | Seals the customer's next package, as of a time called its *cutoff* |
| `download STORE CUSTOMER NUMBER [-o FILE]` | Checks a package and copies it out |
| `confirm STORE CUSTOMER NUMBER [--back] [--at TIME]` | Records that the customer has applied a package |
| `erase STORE ID [--at TIME]` | Destroys a document's old texts |
| `status STORE`, `log STORE` | Print the customers, oldest first, and the history |
| `verify STORE` | Checks the store's history, texts and packages |
| `apply FOLDER PACKAGE` | Brings a customer's copy up to date |
| `receipt FOLDER`, `list FOLDER`, `show FOLDER ID` | Print a copy's last package, its documents, and one text |

Reports are lines of JSON. A TIME is a date or an RFC 3339 time, and is now by default. The exit code is 1 for a refusal, 2 for a wrong command line, and 3 for a file that's damaged or can't be read or written.

Each line that `append` reads is a JSON object, with one of these for its `op`:

| `op` | Fields | What it does |
|-|-|-|
| `publish` | `id`, `court`, `subjects`, `decided`, `text`, and optionally `order_lifted` | Adds a document, or corrects one |
| `classify` | `id`, `court`, `subjects`, `decided` | Changes a document's classification, and keeps its text |
| `withdraw` | `id` | Takes a document out of the collection |
| `license` | `customer`, `grants` | Sets a customer's whole license, and makes the customer if they're new. An empty list ends the license of an existing one |

A license allows what any of its grants allows. A grant needs `courts` and `subjects`, each a list of names or `"all"`, and one shared subject is enough. **`"all"` means every one, while `["all"]` names one court or subject that's called "all".** A grant may also have `from` and `to`, which are the first and last dates of decision, and `delay_days`, which counts from when a document entered the collection.

## When a copy is behind your record

If you confirmed a later package than the customer applied, or they've restored their copy from a backup, their copy refuses each new update. Ask for their receipt, and go back to the package that it names:

```sh
./deliveries cut store acme
./deliveries confirm store acme 3              # a mistake, since they haven't applied it

./deliveries receipt copy                      # the customer runs this, and it names package 2
./deliveries confirm store acme 2 --back
./deliveries cut store acme                    # package 4 is an update from 2
```

If you've ever erased a text, look at `status` afterward, since going back can make the customer a holder of it.

## When a court orders a text erased

**First correct or withdraw the document,** because an erase keeps its current text. Then erase it:

```sh
./deliveries append store - <<'EOF'
{"op":"publish","id":"uksc-1","court":"UKSC","subjects":["tax"],"decided":"2025-11-20","text":"Appeal [redacted].\n"}
EOF
./deliveries erase store uksc-1
# {"id":"uksc-1","texts":1,"recalled":[{"customer":"acme","number":1}],"holders":["acme"]}
```

- `texts` counts the texts that this run erased, which are all that the document has had except its current one.
- `recalled` lists the packages that carried one of them. They're deleted, and can never be downloaded again.
- `holders` lists the customers whose last confirmed package, or any later one, leaves their copy with a text that was erased after it was cut. If they've confirmed none, all of their packages count. `status` shows a holder's documents as `holds_erased`, until you deliver a new package and confirm it.

**If an erase doesn't report, run it again.** It may have been recorded and still have files to destroy, even though `verify` passes.

An old export can't undo the order, because publishing an erased text under the same id refuses the whole batch. If the order is lifted, publish the text with `"order_lifted":true` on its line.

## Limits

**Appending**
- A batch ends where its input does, so write an export to a file before you append it. If a program that's piping into `append` dies between two lines, the lines so far are committed.
- A license with a misspelled name makes a new customer, and leaves the real one with their old license. So check `new_customers` in the report.

**Stores and packages**
- A copy refuses a package from a store with another name, but two stores with the same name, or with none, can't be told apart. Give each its own, and above all a test store.
- A seal is a SHA-256 and no signature, and a package isn't encrypted. Send it by a channel that the customer trusts.
- `download -o` refuses a file inside its own store, but replaces any other, even in another store or a copy.
- Publishing a damaged text again doesn't mend it. No command rebuilds a lost index (a `.index` file in `segments/`), and without it `append` fails.

**Backups**
- Restore a store or a copy by moving a whole folder into place, or by switching a link. A command that's running then finishes in the folder that it began with, or fails with exit code 3. Copying files into the folder itself isn't safe while a command runs.
- A store can't tell that it was restored, so it reuses the numbers of the packages cut since, and can miss their holders. Append again whatever the backup lacks, and repeat any erase. Then each customer who has had one of those packages needs a `cut --full`, applied to a new folder and confirmed.

**Erasing**
- An erase can't reach backups, customers' copies, packages that were downloaded, your own files in the store's folder, or disk space that has been freed. A customer may have kept an old package, so pass the order on.
- The history keeps the document's id, classifications, sizes and checksums. Keep names out of ids. **An erased name can be guessed from the checksum that stays,** by trying names in the redacted text.
- Only the same bytes under the same id are kept from coming back. The text gets in if it has another id, or differs by as much as a space.
- A file that was away during an erase and is put back keeps its erased text, though `verify` passes, so erase again. A package that was moved out of the store and linked to survives an erase.
- A package whose file is lost, or whose header is damaged, is recalled if it might have the text. So an erase while `packages/` is away may recall sound packages for good.
- Don't name a file of your own as the store does, such as `20260102`, in `texts/` or `packages/`. An erase may delete it as a leftover. NOTES.md gives the exact names.
- An erase needs room for a copy of each file of texts that it changes, one at a time.

## How it works

The history is kept in segments, of 4,096 entries by default. The store's file `head` has the customers and a summary of each segment's courts, subjects and dates, and replacing that file commits a command. A cut skips each segment whose summary shows that it can't matter, so cuts are quicker when related documents are appended together.

A package has a line of JSON for its header, one for each change in order of id, and one for its seal, which is the SHA-256 of all that comes before. After an addition or a replacement come `size` bytes of text and a newline. A copy is one file, which `apply` rewrites and `show` reads through.

With a million documents and 2 GB of text, the import took 7 s, and a full copy took 8 s and 900 MB of memory. An update of 1,000 documents was cut in 0.01 s, and applying any package to that copy took 6 to 8 s.

## What's proved

`stet prove` checks the claims against src/meaning.stet, which says what a history means by going through all of it. They cover what a command decides to do. They suppose that the store's files read back as they were committed, and they go by the confirmations that you've recorded, so a wrong one can hide a holder. Two texts count as the same if their SHA-256s are.

- **Licenses.** A grant allows a document exactly when it covers its court, a subject and its date, and its delay is over. A correction or a new classification doesn't restart the delay. No cutoff is ahead of the machine's clock, and no entry is dated before an earlier one.
- **Appending.** Each change starts from its document's last version. The report lists just the customers that the batch made, and ending a license never makes one. An erased text comes back under its id only from a line with `order_lifted`, and a `publish` is refused on that ground only if its text was erased from that id and isn't the current one.
- **Cutting.** A cut plans exactly the changes from what the customer was entitled to at their last confirmed package to what their license allows at the cutoff, or a full copy of just what it allows. It never fetches a text that the license doesn't allow. An update is never larger than the full copy would be, and a full copy is cut only if it's smaller, you ask for it or nothing has been confirmed.
- **Skipping.** Skipping segments never changes a plan. A cut never opens a segment that every grant of the old license and the new one misses, because its documents are all from other courts, all on other subjects, all too early, all too late or all within the delay. For an update, an unchanged grant doesn't count against a segment from before the last confirmed package, once its delay for that segment was over.
- **Downloading.** Nothing is sent until the file has been found to have the seal that the history records for that package. A download that starts after a recall never opens the package.
- **Confirming.** A `confirm` that succeeds makes the package that it names the last confirmed one. That number goes down only with `--back`.
- **Erasing.** An erase picks for destruction exactly the document's erased texts, which never include the current one. It decides to recall exactly the packages that leave a copy with a text that it's erasing, except one that's recalled already or known to be an update that leaves the document alone. The holders follow the rule above exactly, and the report comes only after the step that destroys has succeeded.
- **Applying.** The check that `apply` makes lets in exactly these: a full copy for an empty folder, and a later package with the same store's name and customer that's a full copy or starts from the copy's last one. The new copy has each document that the package adds or replaces, and none that it removes. An update keeps every other document as it was, and a full copy keeps none.
- **Files.** No command changes a store's name, and a new package or file of texts never gets the number of one that's in use. Apart from `download`'s output, a file is changed only through an open folder, and never by its path.

## What's only tested

`stet test --scripts` runs the tests. No single proof follows a document from `append` to a customer's copy, because these jobs are only tested:

- It's only tested that a command acts on the arguments and instructions that you gave it, succeeds when they're valid, and prints its report rightly.
- Writing and reading the store's files, packages and copies is only tested. That includes making and checking a seal, that a package has the size that was planned, and that a download sends the bytes that were checked. The files' checksums are checked on every read, except by `erase`, which reads only a package's header and copies the texts that stay unchecked.
- What an erase records and what it does to the files are only tested: that the erased texts are gone, that everything else survives, and which leftovers it deletes. So is telling an update from a full copy by its header.
- Surviving a crash is only tested, and so are running beside another command and keeping to one folder.
- The time that a cut takes is only tested, for long licenses among up to a million documents. A cut may read a segment that mixes courts and subjects, and find nothing there for the customer.

The tests compare every package byte for byte with a plain model's, on random histories with erases, wrong confirmations and restored copies, and check each copy and each holder too. They simulate kills, power cuts, failing disks and pairs of commands at once, for every command that writes. They also try damaged and forged files, stores from older builds, and the examples on this page.

NOTES.md has the rules that must always hold, and the finer ones that this page leaves out.
