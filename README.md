# Tonnage and Crowning Watcher

Checks press brake bend programs as they are dropped into a folder.
