# Licensed update deliveries

`deliveries` keeps a publisher's documents and its customers' licenses in one segmented history on disk. For each customer it cuts a sealed package of additions, replacements and removals since their last confirmed delivery, or a full copy if that's smaller. It also applies packages, on the customer's side.

## Try it

Build it with `stet build`, which writes tmp/main. Then:

```sh
mkdir tmp/demo && cp tmp/main tmp/demo/deliveries && cd tmp/demo

./deliveries init store
./deliveries append store - --at 2026-01-01 <<'END'
{"op":"publish","id":"uksc-1","court":"UKSC","subjects":["tax"],"decided":"2025-11-20","text":"Appeal allowed.\n"}
{"op":"publish","id":"ewca-7","court":"EWCA","subjects":["tax"],"decided":"2025-12-18","text":"Appeal dismissed.\n"}
{"op":"license","customer":"acme","grants":[{"courts":["UKSC"],"subjects":"all"},{"courts":"all","subjects":["tax"],"delay_days":30}]}
END

./deliveries cut store acme --at 2026-01-02    # a full copy, with just uksc-1
./deliveries download store acme 1 -o 1.package
./deliveries apply copy 1.package              # the customer runs this
./deliveries confirm store acme 1

./deliveries cut store acme                    # an update: ewca-7's delay is over
./deliveries download store acme 2 -o 2.package
./deliveries apply copy 2.package
./deliveries show copy ewca-7
```

## Commands

| Command | What it does |
|-|-|
| `init STORE [--segment-size N]` | Makes an empty store, with 4,096 entries to a segment by default |
| `append STORE FILE [--at TIME]` | Adds all of a file's instructions, or none. `-` is standard input |
| `cut STORE CUSTOMER [--at TIME] [--full]` | Seals the customer's next package, and says how many segments it read |
| `download STORE CUSTOMER NUMBER [-o FILE]` | Checks a package and copies it out |
| `confirm STORE CUSTOMER NUMBER [--at TIME]` | Records that the customer has applied it |
| `status STORE`, `log STORE` | Print the customers, and the history |
| `verify STORE` | Checks every file of the store |
| `apply FOLDER PACKAGE` | Brings a customer's copy up to date |
| `receipt FOLDER`, `list FOLDER`, `show FOLDER ID` | Print a copy's last package, its documents, and one text |

Reports are lines of JSON. A TIME is a date or an RFC 3339 time, and is now by default. The exit code is 1 for a refusal, 2 for a wrong command line, and 3 for a file that's damaged or can't be read or written.

Each line that `append` reads is a JSON object, with one of these for its `op`:

| `op` | Fields | Meaning |
|-|-|-|
| `publish` | `id`, `court`, `subjects`, `decided`, `text` | Adds a document, or corrects one |
| `classify` | `id`, `court`, `subjects`, `decided` | Changes its classification, and keeps its text |
| `withdraw` | `id` | Takes it out of the collection |
| `license` | `customer`, `grants` | Sets a customer's whole license. An empty list ends it |

A license allows what any of its grants allows. A grant needs `courts` and `subjects`, each a list or `"all"`, and one shared subject is enough. It may have `from` and `to`, the first and last dates of decision, and `delay_days`, counted from when a document was published.

## How it works

- **The store.** `head` has the customers, the open segment and a summary of each closed one, and replacing it commits a command. The files in `segments/`, `texts/` and `packages/` never change once they're committed.
- **A cut** skips a segment written since the last confirmed delivery if its summary of courts, subjects and dates is outside both the old license and the new. It skips an older one if the summary shows that the two agree about all of it, delays included. So more is skipped when related documents are appended together.
- **A package** is a line of JSON for its header, one for each change in order of id, and one for its seal, which is the SHA-256 of all that comes before. After an addition or a replacement come `size` bytes of text and a newline.
- **A copy** is one file, which `apply` rewrites and `show` reads through, so both take time in proportion to the copy.

With a million documents and 2 GB of text, the import took 7 s and a full copy 8 s and 900 MB of memory. An update of 1,000 documents was cut in 0.01 s, and applying any package to that copy took 7 s.

## What's proved

- A grant allows a document exactly when its court, a subject and its date are covered and its delay is over. Under one license, waiting never takes a document away.
- A cut never fetches the text of a version that the customer's license doesn't allow at the cutoff.
- Given a history in which each revision starts from the one before, the comparison finds exactly the differences between what the customer was entitled to and what they're entitled to now. Texts count as the same if their SHA-256s are.
- A summary covers every revision in its segment, and never rules out a segment that has one the comparison needs. The revisions that it doesn't need have no effect on it.
- The history refuses an entry that's dated before its latest one, such as a package's cutoff.
- The check that `apply` makes never passes a package for another customer, an older one, or an update that starts from a different package.

## What's only tested, or checked as it runs

- **Tested against a plain model,** byte for byte, on random histories: recording revisions, feeding the comparison from the files, writing packages, choosing the smaller kind, repeated downloads, and that an applied package leaves exactly the licensed documents.
- **Tested by simulation:** kills, power cuts and failing disks during each command that writes, and pairs of them at once.
- **Tested by example:** that irrelevant segments really are skipped, and a collection of 100,000 documents.
- **Checked on every read:** the SHA-256 of the head, a segment, a text, a package or a copy. `apply` also checks that each change fits the copy, and the number of documents that it leaves.

NOTES.md has the open questions and the finer rules.
