# Notes

## Open questions
- The spec leaves the dialect, the rule file and the router's commands to be made up. README.md defines all three. Would the owner rather follow one vendor's?
- Should a line that no rule describes be passed through? It's refused, since guessing whether it replaces or accumulates could make the reverse script wrong.

## Rules that must always hold
1. Running the script on my original configuration gives the settings that I edited.
2. Running the reverse script after it gives my original settings back.
3. Moving lines whose order doesn't matter produces no commands.
4. No command uses a named object before it's created, or removes one that's still in use.
5. The two scripts that I save are a pair, and are for the text that's on my screen.
6. Saving never damages my configuration, or the scripts that I saved before.
