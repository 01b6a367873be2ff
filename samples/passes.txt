M1DOE/JANE            EABC123 LHRJFKXY 0123 005Y012A0034 100
M2DOE/JANE            EABC123 LHRDXBXY 0123 365Y012A0034 100ABC123 DXBDELXY 0123 001Y012A0034 100
M2DOE/JANE            EABC123 AKLHNLXY 0123 001Y012A0034 100ABC123 HNLLAXXY 0123 365Y012A0034 100
M1DOE/JANE            EABC123 JFKLHRXY 0123 340Y012A0034 100
M1DOE/JANE            EABC123 DELLHRXY 0123 170Y012A0034 100
M1DOE/JANE            EABC123 DELLHRXY 0123 170Y012A0034 10B>6070WW6169
M1DOE/JANE            EABC123 LHRDELXY 0123 020Y012A0034 10B>6070WW6353
M1DOE/JANE            EABC123 JFKLAXXY 0123 366Y012A0034 100
