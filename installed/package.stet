// This makes the folder a project of its own, which test/installed.sh adds the package to.
stet 55
