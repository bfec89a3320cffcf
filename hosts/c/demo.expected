Di gets 150x150, unmarked, from job 3
Bo gets 150x150, unmarked, from job 3
Bo gets 1500x1000, marked, from job 4
Cy gets 600x400, marked, from job 5
Jobs: 2 from originals, 3 derived, 1 canceled

Ann asks for 48 tiles with a limit of 4 decodes, and 44 are queued
Jobs: 5 from originals, 44 derived, 0 canceled
Ann gets 48 tiles

Bo asks for 240 photos with a limit of 4 decodes, and withdraws 228
Jobs: 16 from originals, 0 derived, 4 canceled
Bo gets 12 photos
