2025-12-19,M1DOE/JANE            EABC123 LHRDELXY 0123 355Y012A0034 100
2026-12-19,M1DOE/JANE            EABC123 LHRJFKXY 0123 005Y012A0034 100
2026-12-20,M1DOE/JANE            EABC123 DELLHRXY 0123 170Y012A0034 100
2026-12-28,M2DOE/JANE            EABC123 LHRDXBXY 0123 365Y012A0034 100ABC123 DXBDELXY 0123 001Y012A0034 100
2026-12-30,M1DOE/JANE            EABC123 LHRJFKXY 0123 005Y012A0034 100
2026-12-30,M1DOE/JANE            EABC123 JFKLAXXY 0123 366Y012A0034 100
