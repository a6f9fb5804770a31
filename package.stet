stet 55 sha384:26ddffcae810c9e652173bd82c143449b901fbec22662ef3d37be99e9c436ea6b13803723d2f2c6d0cbd96cded67af8a

// A file and its project's markers can be anywhere.
limits src/main.stet
  may read anything
  may edit $HANDOFF_DIR, $XDG_RUNTIME_DIR/handoff, $HOME/.local/state/handoff
  // The user names the application, and a launch passes its path on to the owner.
  may run anything
