# Notes

## Open questions about the spec
- **Is the owner the launch's own process?** Here it's a background copy of it, as after a fork.
  Otherwise the first `--wait` couldn't return until the whole application had quit.
- **Does a running outer project take an inner project's files?** Here it doesn't. The inner
  project gets a copy of its own, so where a file goes never depends on what happens to be running.
- **What marks a project's root, and where do other files go?** The spec doesn't say. README.md
  lists the markers. Files outside every project share one copy, whose root is `/`.
- **How does the application take requests?** The spec doesn't say. Here it reads and writes lines,
  and a file counts as accepted only once the application says so.

## Rules that must always hold
1. My file goes to the copy for the nearest project that encloses it, and a relative path means
   what it meant in the folder where I typed it.
2. However many launches I start at once, a project has one owner and one copy of the application.
3. If a copy quits as I hand it a file, either it accepted the file or the next copy gets it.
4. Once I'm told that a copy has my file, no other copy is given that request.
5. I'm told that my file is closed only when the copy that took it is done with it. If that copy
   crashes, I'm told so, and I'm not left waiting.
6. No file's name can pose as a second request.
