# Notes

## Open questions
- **Should the command also apply the patch?** The spec only says that it prints one, so it never writes a file.
- **What's a "self-contained" module?** It's taken to be one that needs nothing fetched. It may use Go's standard library.
- **Is "another package" only one in the module?** Other modules can't be seen, so an exported name that no other package in this module uses may be made private.

## Rules that must always hold
1. After a rename, every use refers to the same declaration as before.
2. Only the chosen identifiers change, byte for byte.
3. Methods that are tied by an interface are renamed together or not at all.
4. A name that another package uses is never made private.
5. A refusal changes nothing: it prints no patch, and no file is touched.
