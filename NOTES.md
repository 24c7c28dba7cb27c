# Notes

## Open questions
- **When does a delay start?** The spec says only "a delay on new material". Here it starts when the document enters the collection, and not on the date of the decision. A correction or a new classification doesn't start it again, so a redaction reaches everyone who holds the document at once. A document that's withdrawn and published again is new.
- **What does "sealed" promise?** Here, that a package never changes and ends with its own SHA-256. It's neither encrypted nor signed, so it has to travel by a channel that the customer trusts.
- **May an old package be downloaded after the license has shrunk, or a document in it was withdrawn?** Here it may, since a repeated download has to be identical. A package is judged by the license at its own cutoff.

## Rules that must always hold
1. After I apply a package, I hold exactly the documents that my license allows at its cutoff, in their latest form, including those that became mine without being edited.
2. A package never contains text that its customer's license doesn't allow at its cutoff.
3. Every download of a package gives the same bytes, whatever has happened since.
4. I get a full copy whenever that's smaller than the update.
5. A cut reads only the segments that may bear on its customer, and skipping the others never changes the package.
6. A command happens completely or not at all, and what it has acknowledged survives a crash or a power cut.
7. A package that's damaged, out of turn or someone else's is refused, and leaves my copy as it was.

## Other rules
- Ids and the names of courts, subjects and customers are compared exactly, and can't be empty.
