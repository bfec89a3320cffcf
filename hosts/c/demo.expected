Di gets 150x150, unmarked, from job 3
Bo gets 150x150, unmarked, from job 3
Bo gets 1500x1000, marked, from job 4
Cy gets 600x400, marked, from job 5
Jobs: 2 from originals, 3 derived, 1 canceled
