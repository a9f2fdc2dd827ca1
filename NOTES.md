# Notes

## Open questions
- SPEC.md doesn't say what "simpler" means. Here, of two files of one length, the simpler has fewer bytes that aren't zero, or as many and sorts first.
- SPEC.md doesn't say what to do with a file that isn't valid under its layout. It's refused, with the offset and the reason, since no valid candidate could be built from it.
- SPEC.md doesn't say what becomes of a required link to something that's removed. The array element or the object that holds the link is removed too, and if that would be the root, the change isn't tried.

## Rules that must always hold
1. My test is only ever given files that are valid under my layout.
2. The file that I get back still fails my test.
3. A change is kept only if it makes the file shorter, or equally long and simpler.
4. Removing a shared object never leaves a link dangling, or pointing at something else.
5. My test is never run twice on the same bytes.
6. The list of removals accounts for what's missing from my file, and nothing else has changed but counts, offsets and padding.
