# Reviews

## 2027-01-08, at edd01ed

Two bugs were found. Neither is in `confirm --back`, and no package had wrong contents.

### Bug 1. `erase` deletes someone else's file if its name is a number, and a folder with such a name stops it

```sh
deliveries init s
deliveries append s - <<'END'
{"op":"publish","id":"a","court":"C","subjects":["s"],"decided":"2025-01-01","text":"NAME"}
{"op":"publish","id":"a","court":"C","subjects":["s"],"decided":"2025-01-01","text":"redacted"}
END
echo mine > s/texts/2026
deliveries erase s a
```

- **The right answer:** `NAME` is destroyed, and `s/texts/2026` stays. NOTES.md says that an erase "leaves alone a file that someone else put in the store's folder", and README.md lists such files as out of its reach.
- **What it did:** it deleted the file, said nothing of that, and exited with 0. Files named `7`, `+5` and `20270108` went too, in `packages/` as in `texts/`. `notes` and `00000000.bak` stayed.
- **With a folder instead** (`mkdir s/texts/2026; echo mine > s/texts/2026/notes`), the erase was recorded, and then exited with 3: `s/texts/2026: the folder isn't empty`. Running it again did the same. `NAME` was still in `s/texts/00000000`, while `log` showed it erased and `verify` passed.

### Bug 2. An empty update takes over two minutes if a license has many grants that list many courts

The customer has 80 subjects, each from its own date, in the same 400 courts. The collection has a million documents, as in README.md.

```sh
python3 - > batch <<'END'
import json
courts = [f"court-{i}" for i in range(400)]
for i in range(1_000_000):
    print(json.dumps({"op": "publish", "id": f"d{i}", "court": courts[i % 400],
        "subjects": [f"subject-{i % 101}"], "decided": "2020-01-01", "text": "x"}))
print(json.dumps({"op": "license", "customer": "acme", "grants": [
    {"courts": courts, "subjects": [f"subject-{i}"], "from": f"{1900 + i}-01-01"} for i in range(80)]}))
END
deliveries init big
deliveries append big batch     # 3 s
deliveries cut big acme         # 18 s, for a full copy of 792,080 documents
deliveries confirm big acme 1
deliveries cut big acme         # 131 s
```

- **The right answer:** an empty update in a second or two at most. Nothing has changed, `verify` reads this whole store in 1 s, and README.md gives 0.01 s for an update among a million documents.
- **What it did:** it took 131 s to seal the right, empty update, though it read 1 segment of 245. A `confirm` that was started meanwhile waited 130 s for the lock.
- **Other licenses,** among a million documents from 2,000 courts: an empty update took 31 s with 30 grants of 500 courts, 11 s with 2,000 grants of one court, and 0.9 s with one grant of 2,000 courts.

### For the owner to decide

Each of these was seen, and could hurt a user, but may be what's wanted.

Gaps that README.md and NOTES.md don't spell out:
1. **An erased name can be guessed back from the store.** The history keeps the old text's SHA-256, as the ticket asked. After erasing "The child, Alice, is in care.", trying names in the redacted text picked out Alice. README.md says that checksums stay, but not what they give away.
2. **Publishing a damaged or lost text again doesn't mend it.** `append` answers `"unchanged":1`, and a cut that needs the text still exits with 3. Publishing another text and then the right one gets cuts going, but `verify` still fails, even after an erase.
3. **One lost index stops every `append`,** even one that ends a license or redacts a text, while cuts go on. No command rebuilds it. One damaged segment also stops an erase, even if it has nothing of that document.
4. **`verify` passes when an erased text is back in the store.** If a package or a file of texts is missing during an erase, and is put back afterward, its text stays until the erase is run again. Nothing says to do that.
5. **A package that was moved out of the store and linked to survives an erase,** which removes just the link and reports success. `download` refuses such a link, with advice about package.stet that a user can't follow.
6. **An id can have `\u0000` in it,** which no command line can pass to `erase` or `show`.

Gaps that they name:

7. **After a store is restored from a backup, an erase misses holders** who got the text since that backup. It reported `"holders":[]` while the customer's copy still showed the text.
8. An erase that's run before the correction exits with 0 and `"texts":0`, and the text can still be downloaded.
9. A package whose text is changed and sealed again is applied. So is a later full copy from another store with the same name, which emptied the copy.
10. A customer whose license has ended can still be given their old packages.
11. A misspelled customer becomes a new one, and a batch is committed though the program that piped it in failed. `cut … | append STORE -` hangs if the `append` starts first.

### What was tried, and held

- 300 random histories (142,000 commands) against a Python model written for this review. They mixed delays that end to the second, license changes, `--back`, erases, texts that come back, odd ids and five segment sizes. Every package matched byte for byte, as did every copy's documents, each erase's report and the holders.
- 3,000 commands on one store, six at a time, of which 677 were killed. None reported damage, and a last erase left none of the text.
- Packages and copies cut short, lost and cut headers during an erase, a killed `apply`, a store reached by a link, `download -o` into the store by a link, a copy inside a store, and the program piped into itself.
- Missing, null and repeated fields, the limits of numbers and dates, ids that look like options, a byte-order mark, a 100 KB id, and a 180 MB text made of lines like a seal's.
