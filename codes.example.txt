# CODE ROLE DESCRIPTION
#
# CODE is hexadecimal, up to FFFF. ROLE is one of:
#   start    the first code after any reset
#   success  the boot has finished
#   restart  the firmware declares that its next reset is intentional
#   stage    any other step of a boot, as is every code that isn't listed
#   ignore   no part of a boot, such as a code that the running OS causes
01 start   reset vector
10 stage   CPU init
20 stage   memory training
2F restart retrain memory
30 stage   PCIe scan
40 stage   USB init
A0 success OS handoff
E5 ignore  entering S5
