# Workbench Fault Jury

A TCP server that collects small boards' verdicts on one another and works out which are faulty,
knowing that a broken board may say anything.
