Visit   Earlier  Now      Relied on averaging  Changed by
stands  exceeds  exceeds  no                   -
bangs   within   exceeds  yes                  time-weighted energy
most    within   within   no                   -

Of 3 earlier findings, 1 changed, and 1 relied on averaging decibels directly.
