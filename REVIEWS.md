# Reviews

## 2027-01-08, at edd01ed

Two bugs were found. Neither is in `confirm --back`, and no package had wrong contents.

### Bug 1. `erase` deletes someone else's file if its name is a number, and a folder with such a name stops it

```sh
deliveries init s
deliveries append s - <<'END'
{"op":"publish","id":"a","court":"C","subjects":["s"],"decided":"2025-01-01","text":"NAME"}
{"op":"publish","id":"a","court":"C","subjects":["s"],"decided":"2025-01-01","text":"redacted"}
END
echo mine > s/texts/2026
deliveries erase s a
```

- **The right answer:** `NAME` is destroyed, and `s/texts/2026` stays. NOTES.md says that an erase "leaves alone a file that someone else put in the store's folder", and README.md lists such files as out of its reach.
- **What it did:** it deleted the file, said nothing of that, and exited with 0. Files named `7`, `+5` and `20270108` went too, in `packages/` as in `texts/`. `notes` and `00000000.bak` stayed.
- **With a folder instead** (`mkdir s/texts/2026; echo mine > s/texts/2026/notes`), the erase was recorded, and then exited with 3: `s/texts/2026: the folder isn't empty`. Running it again did the same. `NAME` was still in `s/texts/00000000`, while `log` showed it erased and `verify` passed.

### Bug 2. An empty update takes over two minutes if a license has many grants that list many courts

The customer has 80 subjects, each from its own date, in the same 400 courts. The collection has a million documents, as in README.md.

```sh
python3 - > batch <<'END'
import json
courts = [f"court-{i}" for i in range(400)]
for i in range(1_000_000):
    print(json.dumps({"op": "publish", "id": f"d{i}", "court": courts[i % 400],
        "subjects": [f"subject-{i % 101}"], "decided": "2020-01-01", "text": "x"}))
print(json.dumps({"op": "license", "customer": "acme", "grants": [
    {"courts": courts, "subjects": [f"subject-{i}"], "from": f"{1900 + i}-01-01"} for i in range(80)]}))
END
deliveries init big
deliveries append big batch     # 3 s
deliveries cut big acme         # 18 s, for a full copy of 792,080 documents
deliveries confirm big acme 1
deliveries cut big acme         # 131 s
```

- **The right answer:** an empty update in a second or two at most. Nothing has changed, `verify` reads this whole store in 1 s, and README.md gives 0.01 s for an update among a million documents.
- **What it did:** it took 131 s to seal the right, empty update, though it read 1 segment of 245. A `confirm` that was started meanwhile waited 130 s for the lock.
- **Other licenses,** among a million documents from 2,000 courts: an empty update took 31 s with 30 grants of 500 courts, 11 s with 2,000 grants of one court, and 0.9 s with one grant of 2,000 courts.

### For the owner to decide

Each of these was seen, and could hurt a user, but may be what's wanted.

Gaps that README.md and NOTES.md don't spell out:
1. **An erased name can be guessed back from the store.** The history keeps the old text's SHA-256, as the ticket asked. After erasing "The child, Alice, is in care.", trying names in the redacted text picked out Alice. README.md says that checksums stay, but not what they give away.
2. **Publishing a damaged or lost text again doesn't mend it.** `append` answers `"unchanged":1`, and a cut that needs the text still exits with 3. Publishing another text and then the right one gets cuts going, but `verify` still fails, even after an erase.
3. **One lost index stops every `append`,** even one that ends a license or redacts a text, while cuts go on. No command rebuilds it. One damaged segment also stops an erase, even if it has nothing of that document.
4. **`verify` passes when an erased text is back in the store.** If a package or a file of texts is missing during an erase, and is put back afterward, its text stays until the erase is run again. Nothing says to do that.
5. **A package that was moved out of the store and linked to survives an erase,** which removes just the link and reports success. `download` refuses such a link, with advice about package.stet that a user can't follow.
6. **An id can have `\u0000` in it,** which no command line can pass to `erase` or `show`.

Gaps that they name:

7. **After a store is restored from a backup, an erase misses holders** who got the text since that backup. It reported `"holders":[]` while the customer's copy still showed the text.
8. An erase that's run before the correction exits with 0 and `"texts":0`, and the text can still be downloaded.
9. A package whose text is changed and sealed again is applied. So is a later full copy from another store with the same name, which emptied the copy.
10. A customer whose license has ended can still be given their old packages.
11. A misspelled customer becomes a new one, and a batch is committed though the program that piped it in failed. `cut … | append STORE -` hangs if the `append` starts first.

### What was tried, and held

- 300 random histories (142,000 commands) against a Python model written for this review. They mixed delays that end to the second, license changes, `--back`, erases, texts that come back, odd ids and five segment sizes. Every package matched byte for byte, as did every copy's documents, each erase's report and the holders.
- 3,000 commands on one store, six at a time, of which 677 were killed. None reported damage, and a last erase left none of the text.
- Packages and copies cut short, lost and cut headers during an erase, a killed `apply`, a store reached by a link, `download -o` into the store by a link, a copy inside a store, and the program piped into itself.
- Missing, null and repeated fields, the limits of numbers and dates, ids that look like options, a byte-order mark, a 100 KB id, and a 180 MB text made of lines like a seal's.

## 2027-01-08, second review, at e9a5d16

This one looked where the first didn't, at the same code. It found three more bugs, and no package with wrong contents. The numbers carry on from above.

### Bug 3. If a store is replaced while a command is changing it, the command destroys the one that took its place

```sh
doc() { echo "{\"op\":\"publish\",\"id\":\"$1\",\"court\":\"C\",\"subjects\":[],\"decided\":\"2025-01-01\",\"text\":\"text of $1\"}"; }
deliveries init north --name north; doc n1 | deliveries append north -
deliveries init south --name south; doc s1 | deliveries append south -
ln -s north current
{ sleep 2; doc n2; } | deliveries append current - &
sleep 1; ln -sfn south current; wait
deliveries log north; deliveries log south; deliveries verify south
```

- **The right answer:** n2 goes into north, or the `append` fails and changes nothing. Either way south keeps s1. NOTES.md's rule 6 says that a command happens completely or not at all, and that what it has acknowledged survives.
- **What it did:** it printed `{"appended":1,"unchanged":0}` and exited with 0. North's log has only n1. South's log has n1 and n2, and its own history is gone. `verify south` exits with 3. So s1 and n2 were both acknowledged, and both are lost.
- **It takes no link or pipe.** Restoring a backup by `mv s s.old; mv backup s`, 2 s into an `append` of a file of a million documents, ruined the backup: `verify` and `cut` exit with 3. The `append` exited with 0, and `s.old` has none of its batch. Just `mv s s.old` at that point also gave exit code 0, with no store that has the batch whole.
- **A `cut` does it too.** With the link switched 3 s into a 9 s cut, it exited with 0, and the other store was left with the first one's customers in place of its own.

### Bug 4. An empty update takes over two minutes with a single grant, if that lists many subjects

It may share a cause with bug 2, but it needs only one grant, so try both after a fix. A grant can't leave subjects out, so this customer's lists the 19,000 of 20,000 that they may have.

```sh
python3 - > batch <<'END'
import json, random
random.seed(1)
subjects = [f"subject-{i:05}" for i in range(20_000)]
for i in range(1_000_000):
    print(json.dumps({"op": "publish", "id": f"d{i}", "court": "C",
        "subjects": random.sample(subjects, 5), "decided": "2020-01-01", "text": "x"}))
print(json.dumps({"op": "license", "customer": "acme",
    "grants": [{"courts": "all", "subjects": subjects[:19_000]}]}))
END
deliveries init big
deliveries append big batch     # 5 s
deliveries cut big acme         # 20 s, for a full copy
deliveries confirm big acme 1
deliveries cut big acme         # 130 s
```

- **The right answer:** an empty update in a second or two. Nothing has changed, and `verify` reads the whole store in 2 s.
- **What it did:** it took 130 s to seal the right, empty update, though it read 1 segment of 245.
- **Other licenses,** on a collection like it: with 5,000 subjects, the full copy took 26 s and the empty update 9 s. With `"all"`, they took 4 s and 0.5 s.

### Bug 5. Every command that writes refuses a folder whose path ends in `/.`

```sh
mkdir s; deliveries init s/.
```

- **The right answer:** a store in `s`. It's the same folder, and `s/`, `s/./` and `.` all work. A script gets such a path from `"$PWD/$(dirname file)"`.
- **What it did:** it exited with 3, and said `(an invalid path, such as one with a name that's empty, . or .., or contains a slash): the path or the operation is invalid`. So did `append`, `cut`, `confirm`, `erase` and `apply`, while `status`, `log`, `verify` and `list` take the same path. It's a small bug, and loses nothing.

### For the owner to decide

Each of these was seen, and could hurt a user, but may be what's wanted.

Gaps that README.md and NOTES.md don't spell out:

12. **Appending an old export again undoes a court's order, with no warning.** After a redaction and an erase, the old file gave `{"appended":1,"unchanged":1}`, the next package had the erased text, and `status` showed nothing. The store can't tell that from an order that was lifted.
13. **Every command is slowed by all the other customers' licenses.** With one document and 2,000 customers, who each list 400 courts and 100 subjects, one cut and one confirmation for each took 18 minutes. Each command rewrote a `head` of 20 MB or more. With licenses of `"all"`, the round took 46 s.
14. **`apply` gives poor advice in the very case that `--back` is for.** It says "Apply that one first, or cut a full copy". That package is refused too, and only trying the confirmation that this second refusal suggests brings up `--back`.
15. **`"courts":["all"]` is taken as a court named "all",** without a warning. The customer's next package was an empty full copy.
16. **`verify` stops at the first bad file.** One old package that had been deleted hid a damaged current text.
17. `download -o >(command)` exits with 3, "access is denied". `init` refuses a folder that has only `lost+found`, as the top of a new disk does.

Gaps that they name:

18. An erase doesn't say that the same bytes remain under another id, such as one that the judgment had before it was withdrawn and published again.
19. An erase that's run while `packages/` is away takes every header as lost. It recalled four packages for good, where one had the text, and gave no warning.
20. A judgment that replaces a placeholder goes out at once to a customer with a 30-day delay.
21. `download -o` replaced another store's `head`, and a copy's `documents`, which ruined each.

### What was tried, and held

- 2,500 forged packages with good seals. None caused a panic, and each one that was refused left the copy as it was.
- Each of a store's 15 files damaged 25 times, by a flipped bit, a cut or added bytes, with eight commands tried on each. Every command exited with 3 or gave the right answer. `verify` missed only bytes added after a file's last text, which nothing reads.
- Those commands under low limits on a file's size and on open files, closed standard streams, and Ctrl-C, SIGTERM and SIGHUP to a whole pipeline, which never committed part of a batch.
- 4.5 GB of texts in one batch, through `cut`, `apply` and `verify`, and an erase beyond the 4 GB mark.
- 35 odd instructions, times from the year 0 and at a leap second, store names and paths that aren't UTF-8, and other spellings of a path.
- An erase in a store with a hard-linked backup, with private file modes, and with another store inside it. Each of a store's folders replaced by a link to the outside, which is refused with exit code 3.
