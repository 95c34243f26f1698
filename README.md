# Bog Frost Bedside Check

A UDP server that tells a bedside pager which cranberry bed will reach its frost limit first, and
how long the watcher can safely wait.
