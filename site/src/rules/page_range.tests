expect PageRange.typed("1", "136", 136) == PageRange { first: 1, last: 136 }
expect PageRange.typed("1", "1", 136) == PageRange { first: 1, last: 1 }
expect PageRange.typed(" 133", "136 ", 136) == PageRange { first: 133, last: 136 }

expect PageRange.typed("0", "16", 136) fails PageProblem.outside(:from)
expect PageRange.typed("-3", "16", 136) fails PageProblem.outside(:from)
expect PageRange.typed("137", "16", 136) fails PageProblem.outside(:from)
expect PageRange.typed("1", "137", 136) fails PageProblem.outside(:to)
expect PageRange.typed("1", "9".repeat(30), 136) fails PageProblem.outside(:to)
expect PageRange.typed("17", "16", 136) fails PageProblem.backward
expect PageRange.typed("1.5", "16", 136) fails PageProblem.not_whole(:from)
expect PageRange.typed("1", "1e2", 136) fails PageProblem.not_whole(:to)
expect PageRange.typed("1", "12-16", 136) fails PageProblem.not_whole(:to)
expect PageRange.typed(" ", "16", 136) fails PageProblem.blank(:from)
expect PageRange.typed("1", "", 136) fails PageProblem.blank(:to)
