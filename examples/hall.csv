time,supply,A01.inlet,A01.exhaust,A02.inlet,A02.exhaust,A03.inlet,A03.exhaust,A04.inlet,A04.exhaust,B01.inlet,B01.exhaust,B02.inlet,B02.exhaust,B03.inlet,B03.exhaust,B04.inlet,B04.exhaust
2027-01-05T00:00:00Z,15.99,16.56,25.26,17.26,26.02,24.90,34.75,17.18,27.83,24.76,36.26,19.17,30.71,22.51,35.09,17.03,30.48
2027-01-05T00:10:00Z,16.12,16.91,25.16,17.35,26.70,24.63,34.12,17.27,27.72,24.54,35.54,19.61,31.63,22.71,35.39,17.18,30.32
2027-01-05T00:20:00Z,16.21,16.69,25.05,17.64,26.67,24.77,34.42,17.36,27.78,24.18,34.81,19.50,31.71,22.86,35.42,17.07,29.61
2027-01-05T00:30:00Z,16.22,16.95,24.92,17.52,26.34,25.10,34.95,17.31,27.54,24.66,35.88,19.61,31.12,22.65,35.02,17.37,30.88
2027-01-05T00:40:00Z,16.31,16.95,25.40,17.54,26.01,24.56,33.82,17.44,27.90,24.42,35.13,19.73,31.63,22.40,34.27,17.50,30.76
2027-01-05T00:50:00Z,16.31,16.96,25.24,17.62,26.32,24.83,34.18,17.46,27.42,24.46,35.07,19.79,31.37,22.46,34.26,17.38,30.26
2027-01-05T01:00:00Z,16.29,17.14,25.15,17.50,25.88,24.11,33.18,17.38,27.42,24.60,35.32,19.43,30.19,22.63,34.92,17.26,30.29
2027-01-05T01:10:00Z,16.14,16.86,25.05,17.47,25.99,24.35,33.26,17.58,27.14,24.20,34.82,19.52,30.84,21.95,33.37,17.10,29.46
2027-01-05T01:20:00Z,16.20,16.92,25.27,17.34,25.72,24.53,33.84,17.33,27.18,24.27,34.93,19.57,30.64,22.31,33.73,17.26,30.22
2027-01-05T01:30:00Z,16.09,16.75,24.81,17.07,25.34,23.60,31.82,17.30,26.48,23.96,34.08,19.59,30.72,22.06,33.57,17.03,29.06
2027-01-05T01:40:00Z,15.88,16.46,24.50,17.16,25.21,23.79,32.47,16.92,26.16,23.55,33.87,19.22,30.26,21.96,33.75,16.95,28.72
2027-01-05T01:50:00Z,15.82,16.30,24.10,16.93,25.11,22.97,30.91,17.05,25.65,22.82,32.00,19.04,29.49,21.90,33.45,16.90,29.31
2027-01-05T02:00:00Z,15.82,16.37,24.79,16.92,25.67,24.04,33.29,17.02,26.64,23.38,33.38,19.04,29.61,21.52,32.74,16.90,29.22
2027-01-05T02:10:00Z,15.68,16.41,25.20,16.90,24.24,23.77,32.74,16.70,25.80,23.10,32.77,18.74,29.66,21.51,32.74,17.02,28.60
2027-01-05T02:20:00Z,15.64,16.44,24.01,16.95,25.62,23.03,31.53,16.85,25.73,22.97,32.42,18.76,29.18,21.46,32.72,16.74,28.33
2027-01-05T02:30:00Z,15.72,16.33,24.34,16.96,24.62,23.33,31.79,16.70,25.19,22.79,31.93,18.49,27.75,21.16,31.93,16.88,28.68
2027-01-05T02:40:00Z,15.83,16.45,24.65,17.20,25.71,23.01,30.95,17.12,25.72,23.22,32.70,18.90,29.24,21.79,33.29,16.90,28.75
2027-01-05T02:50:00Z,15.84,16.57,24.68,17.14,25.15,23.30,31.59,16.88,25.73,22.75,31.94,18.60,27.83,21.43,32.22,17.13,28.09
2027-01-05T03:00:00Z,15.97,16.50,24.33,17.22,25.53,23.34,31.55,16.99,25.01,22.69,31.34,19.07,28.94,21.46,32.30,16.96,27.91
2027-01-05T03:10:00Z,16.02,16.42,24.67,17.18,25.19,23.28,31.38,17.15,25.75,22.61,31.56,18.78,28.40,21.29,31.69,17.18,28.20
2027-01-05T03:20:00Z,16.11,16.69,24.54,17.33,25.58,23.01,30.72,17.23,25.32,23.04,31.96,19.16,29.32,21.50,31.84,17.25,28.01
2027-01-05T03:30:00Z,16.31,17.06,25.28,17.58,25.87,23.65,31.84,17.55,25.52,23.11,31.80,19.09,28.48,21.72,32.02,17.58,28.98
2027-01-05T03:40:00Z,16.27,16.99,25.07,17.42,25.65,23.84,32.11,17.50,25.58,23.27,32.03,19.28,28.41,21.54,31.75,17.59,27.77
2027-01-05T03:50:00Z,16.23,16.71,24.45,17.40,25.30,23.33,31.32,17.38,25.16,22.97,31.76,19.04,28.21,21.47,31.57,17.23,27.64
2027-01-05T04:00:00Z,16.31,17.03,25.40,17.58,25.33,23.01,30.46,17.50,25.73,23.05,31.68,18.85,27.35,21.17,30.57,17.50,27.76
2027-01-05T04:10:00Z,16.28,16.83,25.36,17.51,25.59,23.52,31.52,17.61,25.96,22.93,31.40,19.12,28.21,21.26,30.92,17.42,28.25
2027-01-05T04:20:00Z,16.24,16.90,25.25,17.43,25.04,23.17,31.04,17.47,25.15,22.96,31.43,18.87,27.58,21.17,30.87,17.33,27.68
2027-01-05T04:30:00Z,16.11,16.76,25.07,17.32,25.40,23.67,32.07,17.29,25.11,22.88,31.68,18.68,27.52,20.94,30.16,17.23,26.72
2027-01-05T04:40:00Z,16.00,16.55,25.38,17.05,25.39,23.30,31.31,17.10,25.22,22.80,31.51,18.63,27.14,20.83,30.48,17.20,27.34
2027-01-05T04:50:00Z,16.06,16.71,25.37,17.41,25.79,22.88,30.77,17.36,25.21,22.44,30.68,18.61,26.96,20.88,30.07,17.20,27.34
2027-01-05T05:00:00Z,15.87,16.40,25.01,17.04,25.43,23.10,31.20,17.12,25.22,22.10,30.21,18.49,27.03,20.71,29.81,16.74,26.48
2027-01-05T05:10:00Z,15.80,16.36,25.55,17.05,25.85,23.54,32.08,16.96,24.75,22.36,30.46,18.32,26.58,20.43,29.07,16.90,26.48
2027-01-05T05:20:00Z,15.75,16.27,24.70,17.06,25.34,23.06,30.99,16.98,24.94,22.09,30.19,18.32,27.39,20.61,29.59,16.75,26.17
2027-01-05T05:30:00Z,15.75,16.25,24.90,16.90,24.80,23.10,31.40,16.87,24.78,22.17,30.21,18.37,27.24,20.18,28.25,16.86,26.28
2027-01-05T05:40:00Z,15.74,16.17,25.22,16.85,25.73,23.22,31.45,16.90,25.28,21.99,29.94,18.49,26.72,20.16,28.84,16.95,26.27
2027-01-05T05:50:00Z,15.79,16.51,25.69,17.12,25.57,23.06,31.22,16.94,25.19,22.15,30.33,18.37,26.84,20.57,29.45,16.87,26.11
2027-01-05T06:00:00Z,15.81,16.37,25.99,16.86,26.24,23.37,31.82,16.94,25.68,22.12,30.36,18.37,26.34,20.15,28.78,16.96,26.41
2027-01-05T06:10:00Z,15.97,16.57,26.18,17.34,26.02,23.46,32.06,17.35,25.60,22.20,30.07,18.57,26.60,20.44,28.98,16.95,25.68
2027-01-05T06:20:00Z,16.05,16.70,26.00,17.30,25.87,23.64,32.26,17.24,25.72,22.26,30.19,18.40,26.21,20.30,28.50,17.18,25.70
2027-01-05T06:30:00Z,16.14,16.74,26.79,17.39,26.43,23.61,31.91,17.39,25.53,22.64,30.93,18.62,26.70,20.34,28.64,17.15,25.93
2027-01-05T06:40:00Z,16.23,16.96,26.72,17.36,26.34,24.34,33.68,17.38,25.70,22.13,29.46,18.71,26.74,20.55,28.70,17.34,25.36
2027-01-05T06:50:00Z,16.31,16.92,26.49,17.79,26.95,23.65,31.97,17.59,26.25,22.41,30.22,18.53,26.31,21.20,30.19,17.41,25.83
2027-01-05T07:00:00Z,16.36,16.89,26.80,17.68,26.78,24.11,32.74,17.24,25.01,22.49,30.31,18.90,27.10,20.37,28.34,17.51,26.20
2027-01-05T07:10:00Z,16.29,16.91,27.27,17.68,27.20,23.97,32.61,17.64,25.69,22.69,30.73,18.93,27.21,20.59,28.49,17.29,25.80
2027-01-05T07:20:00Z,16.23,16.96,26.94,17.80,27.27,24.23,33.19,17.50,26.35,22.62,30.76,18.85,27.02,20.51,28.61,17.46,25.71
2027-01-05T07:30:00Z,16.23,16.73,27.12,17.53,27.20,24.15,33.10,17.40,26.01,22.53,30.43,18.55,26.03,20.33,28.09,17.36,25.30
2027-01-05T07:40:00Z,16.14,16.75,27.19,17.56,27.28,23.63,32.01,17.26,25.99,22.84,31.71,18.25,25.89,20.34,28.55,17.28,25.14
2027-01-05T07:50:00Z,15.99,16.79,27.44,17.40,27.55,24.80,34.53,17.20,25.95,22.16,30.25,18.52,26.07,20.24,27.87,17.30,24.93
2027-01-05T08:00:00Z,16.02,16.68,27.04,17.44,27.44,23.77,32.65,17.13,25.65,22.51,30.89,18.61,26.50,20.29,28.29,17.22,25.18
2027-01-05T08:10:00Z,15.81,16.33,27.42,17.06,27.19,24.09,33.23,17.00,25.75,22.32,30.72,18.27,26.42,20.17,28.58,16.99,25.13
2027-01-05T08:20:00Z,15.70,16.36,27.75,17.14,27.33,24.04,33.18,16.96,26.32,21.81,29.73,18.23,26.08,19.91,27.84,16.90,25.04
2027-01-05T08:30:00Z,15.68,16.42,27.10,16.93,27.62,24.11,33.75,17.02,26.16,21.96,30.15,18.26,26.72,20.13,28.35,16.83,24.73
2027-01-05T08:40:00Z,15.67,16.32,27.01,17.16,27.66,24.33,34.02,16.90,26.39,22.72,31.71,18.33,27.04,19.85,27.50,16.81,25.02
2027-01-05T08:50:00Z,15.73,16.42,27.40,17.02,27.33,24.81,34.96,16.99,26.46,22.02,30.21,18.22,26.61,19.89,27.96,16.74,24.43
2027-01-05T09:00:00Z,15.75,16.45,28.34,17.02,27.87,24.42,34.21,16.83,25.91,22.17,30.21,18.15,26.57,20.17,28.25,17.03,25.28
2027-01-05T09:10:00Z,15.83,16.46,28.47,17.12,27.87,24.81,35.14,17.11,26.85,22.53,30.86,18.55,27.49,20.21,28.21,16.82,24.82
2027-01-05T09:20:00Z,15.92,16.60,28.51,17.37,28.70,25.44,36.18,17.27,27.11,22.40,30.87,18.78,27.32,20.41,28.90,17.02,24.79
2027-01-05T09:30:00Z,16.04,16.57,28.60,17.45,28.37,25.18,35.32,17.24,26.84,22.97,31.87,18.63,27.31,20.58,29.19,17.25,25.48
2027-01-05T09:40:00Z,16.20,16.78,29.25,17.75,29.76,25.42,35.70,17.56,27.36,23.42,32.66,19.06,27.95,20.21,28.11,17.13,25.26
2027-01-05T09:50:00Z,16.29,16.80,28.52,17.72,29.35,25.79,36.42,17.45,27.30,23.07,31.95,19.10,27.57,20.45,28.33,17.34,24.85
2027-01-05T10:00:00Z,16.29,16.77,29.04,17.83,29.78,25.24,35.27,17.49,27.11,23.34,32.61,19.04,27.45,20.62,29.16,17.46,25.62
2027-01-05T10:10:00Z,16.33,16.87,29.36,17.74,29.12,25.25,35.34,17.51,27.14,23.56,32.86,19.09,27.48,20.82,29.42,17.49,25.64
2027-01-05T10:20:00Z,16.35,16.81,29.16,17.80,29.96,25.80,36.56,17.49,27.64,23.44,32.67,19.11,28.02,20.39,28.16,17.27,25.63
2027-01-05T10:30:00Z,16.24,16.92,29.45,17.60,29.84,26.49,37.97,17.47,27.89,23.79,33.66,18.75,27.79,20.85,29.67,17.28,25.51
2027-01-05T10:40:00Z,16.19,16.94,29.70,18.02,30.55,26.47,38.05,17.34,27.77,23.70,33.22,18.73,27.67,20.49,28.94,17.34,24.85
2027-01-05T10:50:00Z,16.22,16.85,29.63,17.79,29.99,26.35,37.53,17.43,28.56,23.64,33.27,19.21,28.51,20.72,29.08,17.23,25.19
2027-01-05T11:00:00Z,16.08,16.59,29.35,17.80,30.83,25.80,36.75,17.28,28.60,23.44,33.24,18.87,27.88,20.48,28.83,17.15,25.70
2027-01-05T11:10:00Z,15.93,16.39,29.62,17.54,30.13,26.07,37.47,17.00,27.50,23.58,33.66,18.83,27.99,20.59,29.61,16.97,25.02
2027-01-05T11:20:00Z,15.81,16.41,30.06,17.54,30.50,25.84,37.43,16.94,28.25,23.70,33.96,18.85,28.57,20.55,29.70,16.96,25.39
2027-01-05T11:30:00Z,15.75,16.44,29.98,17.24,29.69,26.32,38.07,17.05,28.39,23.46,33.60,18.72,28.04,20.39,29.69,16.88,25.42
2027-01-05T11:40:00Z,15.72,16.11,29.48,17.34,29.35,26.22,38.20,17.16,28.98,23.76,34.68,18.51,28.12,20.80,29.95,16.85,25.41
2027-01-05T11:50:00Z,15.75,16.23,30.14,17.35,30.14,25.83,37.44,16.94,28.46,23.62,34.16,18.73,28.29,20.60,29.78,16.87,25.49
2027-01-05T12:00:00Z,15.72,16.29,29.73,17.47,31.06,27.25,40.26,17.13,28.80,24.20,35.37,18.70,28.39,20.39,29.38,16.85,25.58
2027-01-05T12:10:00Z,15.72,16.48,30.39,17.45,30.76,26.74,39.25,16.96,28.86,24.65,36.09,18.75,29.09,20.54,29.68,16.69,25.61
2027-01-05T12:20:00Z,15.98,16.66,30.24,17.60,30.81,26.83,39.09,17.16,29.03,24.36,35.41,19.18,29.51,20.85,30.24,17.23,26.33
2027-01-05T12:30:00Z,15.93,16.52,30.32,17.57,30.54,26.68,38.92,17.21,28.73,24.24,35.34,19.00,29.28,20.95,30.90,17.11,26.10
2027-01-05T12:40:00Z,16.09,16.81,30.31,17.75,30.96,27.69,40.71,17.42,29.07,24.87,36.51,19.26,29.57,21.56,31.61,17.12,26.56
2027-01-05T12:50:00Z,16.15,16.76,30.45,17.84,31.16,27.67,40.48,17.38,29.58,25.03,36.85,19.23,29.68,21.36,31.52,17.13,26.35
2027-01-05T13:00:00Z,16.22,16.79,30.75,17.77,30.70,27.88,41.14,17.28,29.90,25.10,36.86,19.42,29.58,21.34,31.01,17.46,25.94
2027-01-05T13:10:00Z,16.18,16.63,30.69,18.07,31.74,27.76,40.81,17.41,29.59,24.81,36.12,19.56,30.46,21.61,32.08,17.29,26.10
2027-01-05T13:20:00Z,16.28,16.82,30.55,17.82,30.78,27.61,40.58,17.53,30.28,25.57,37.72,19.58,30.93,21.72,32.28,17.40,27.03
2027-01-05T13:30:00Z,16.34,17.04,30.88,18.08,31.97,27.61,40.41,17.53,30.58,25.05,36.70,19.73,31.03,21.71,31.73,17.47,27.12
2027-01-05T13:40:00Z,16.19,16.81,30.56,18.04,31.61,28.05,41.46,17.48,30.52,25.44,37.63,19.60,31.32,21.71,32.37,17.17,26.45
2027-01-05T13:50:00Z,16.12,16.55,30.49,17.77,31.25,28.00,41.52,17.39,30.23,24.70,36.11,19.41,30.73,21.44,31.85,17.18,27.15
2027-01-05T14:00:00Z,16.03,16.58,30.80,17.52,31.51,27.95,41.39,17.43,30.61,25.28,37.50,19.35,31.17,21.43,32.09,17.10,27.20
2027-01-05T14:10:00Z,15.96,16.37,30.93,17.52,31.13,27.67,41.11,17.19,30.47,25.07,37.27,19.33,31.13,21.28,31.57,16.94,26.95
2027-01-05T14:20:00Z,15.93,16.34,30.34,17.78,31.75,27.80,41.32,17.19,30.64,24.80,36.50,19.44,31.39,21.68,32.63,16.87,26.88
2027-01-05T14:30:00Z,15.93,16.46,30.45,17.65,31.82,28.21,42.10,17.18,30.07,25.12,37.36,19.16,31.51,21.54,32.38,17.02,27.50
2027-01-05T14:40:00Z,15.76,16.17,30.28,17.33,30.86,27.85,41.61,16.99,30.22,25.66,38.55,19.14,30.95,21.87,33.21,16.70,26.56
2027-01-05T14:50:00Z,15.73,16.41,30.34,17.40,31.07,27.81,41.75,16.79,29.71,25.45,38.29,19.20,31.08,21.40,32.26,16.81,27.58
2027-01-05T15:00:00Z,15.74,16.29,30.21,17.41,31.11,28.14,41.99,17.13,30.44,25.60,38.75,19.22,31.32,21.99,33.89,16.75,27.62
2027-01-05T15:10:00Z,15.77,16.28,30.30,17.39,31.72,28.35,42.43,17.04,30.56,25.43,38.37,19.27,31.40,21.69,33.17,16.74,27.50
2027-01-05T15:20:00Z,15.78,16.30,30.68,17.44,31.21,28.23,42.16,17.26,30.64,25.72,39.06,19.43,31.90,22.13,34.07,17.03,27.92
2027-01-05T15:30:00Z,15.83,16.31,30.60,17.72,31.89,27.86,41.68,17.12,31.03,25.73,39.12,19.66,32.09,21.82,33.67,16.98,28.12
2027-01-05T15:40:00Z,15.96,16.65,30.74,17.64,31.48,27.93,41.57,17.33,30.63,25.95,39.30,19.69,32.36,22.10,33.79,17.19,28.84
2027-01-05T15:50:00Z,16.18,16.73,30.51,17.81,31.56,28.54,42.46,17.62,31.31,25.94,39.30,19.99,32.56,22.37,34.18,17.28,28.61
2027-01-05T16:00:00Z,16.14,16.77,29.93,17.84,32.24,28.50,42.42,17.49,31.14,26.21,39.86,19.92,32.89,22.54,34.79,17.46,28.77
2027-01-05T16:10:00Z,16.29,17.00,30.43,18.10,31.84,28.32,42.04,17.68,30.96,26.37,39.75,20.16,33.24,22.62,34.88,17.36,29.30
2027-01-05T16:20:00Z,16.29,17.06,30.68,18.15,32.43,28.69,42.62,17.64,31.36,26.54,40.15,19.77,32.42,22.67,34.97,17.43,29.71
2027-01-05T16:30:00Z,16.26,17.03,30.69,18.05,31.30,28.64,42.88,17.62,31.74,26.33,39.78,20.18,33.80,22.55,34.76,17.52,29.04
2027-01-05T16:40:00Z,16.22,16.89,30.34,17.89,31.61,28.18,41.97,17.55,31.60,26.50,40.30,19.97,33.58,22.65,35.02,17.30,29.03
2027-01-05T16:50:00Z,16.28,16.73,29.82,17.97,31.61,28.33,42.05,17.59,31.66,27.01,41.38,20.10,32.88,22.86,35.75,17.38,29.12
2027-01-05T17:00:00Z,16.21,16.74,29.96,18.07,31.42,28.45,42.47,17.61,32.00,26.63,40.71,19.98,33.15,23.02,36.09,17.44,30.17
2027-01-05T17:10:00Z,16.09,16.64,29.66,17.84,31.49,28.65,42.87,17.39,31.32,26.06,39.41,19.92,33.32,23.08,36.54,17.15,29.86
2027-01-05T17:20:00Z,16.03,16.62,29.66,17.68,31.29,28.65,42.83,17.44,31.50,26.26,39.88,19.96,33.77,22.77,35.55,17.25,29.50
2027-01-05T17:30:00Z,15.79,16.45,29.69,17.39,30.20,27.82,41.63,17.33,31.12,26.04,39.85,19.81,33.81,22.67,35.89,16.97,29.89
2027-01-05T17:40:00Z,15.77,16.34,29.70,17.36,31.10,27.53,40.84,17.09,31.04,26.16,40.12,19.91,33.87,22.43,35.46,16.82,29.68
2027-01-05T17:50:00Z,15.68,16.34,29.39,17.37,31.38,27.97,41.92,16.96,31.00,26.37,40.74,19.38,33.18,22.66,36.21,16.80,29.38
2027-01-05T18:00:00Z,15.70,16.04,29.16,17.31,30.74,27.70,41.27,16.90,30.58,26.25,40.48,19.68,33.94,22.82,36.79,16.70,29.47
2027-01-05T18:10:00Z,15.69,16.28,29.19,17.32,31.33,27.80,41.48,17.23,31.29,25.91,39.62,19.66,33.40,22.69,36.14,16.86,29.53
2027-01-05T18:20:00Z,15.80,16.46,28.77,17.20,29.58,27.97,41.95,17.21,31.40,26.14,39.99,19.87,33.89,22.66,36.04,16.77,29.42
2027-01-05T18:30:00Z,15.78,16.11,28.43,17.42,30.44,27.69,41.12,17.19,31.43,26.28,40.48,19.79,34.18,22.70,36.21,17.03,30.34
2027-01-05T18:40:00Z,15.86,16.39,28.97,17.52,30.37,27.61,40.89,17.07,30.53,26.41,40.50,19.82,33.78,22.64,36.08,16.89,29.80
2027-01-05T18:50:00Z,15.96,16.47,28.62,17.52,29.88,27.57,41.09,17.05,30.90,26.36,40.41,19.96,34.03,23.15,37.14,17.12,30.37
2027-01-05T19:00:00Z,16.14,16.68,28.84,17.75,30.72,27.92,41.43,17.49,31.25,26.50,40.24,20.04,33.83,23.06,36.50,17.39,31.18
2027-01-05T19:10:00Z,16.21,16.96,28.34,17.66,30.38,28.15,41.76,17.56,31.41,26.67,40.62,20.09,33.57,23.53,37.44,17.34,31.39
2027-01-05T19:20:00Z,16.25,16.86,28.05,17.82,29.67,28.05,41.57,17.47,30.50,26.95,41.41,20.29,34.36,23.03,36.19,17.59,31.74
2027-01-05T19:30:00Z,16.30,17.04,28.96,17.85,30.35,27.66,40.35,17.62,30.54,26.84,40.75,20.20,34.12,23.50,37.21,17.37,31.09
2027-01-05T19:40:00Z,16.34,17.03,28.77,18.09,30.53,28.04,41.36,17.77,30.99,26.68,40.29,20.32,34.67,23.61,37.74,17.44,31.54
2027-01-05T19:50:00Z,16.31,16.91,28.29,17.70,29.46,27.14,39.62,17.56,30.58,26.20,39.29,20.32,34.47,23.46,37.51,17.45,30.75
2027-01-05T20:00:00Z,16.20,16.83,28.23,17.63,29.94,27.33,40.03,17.37,30.47,27.11,41.56,20.06,34.32,23.18,36.59,17.19,31.01
2027-01-05T20:10:00Z,16.10,16.66,27.40,17.50,29.19,27.43,40.12,17.28,31.13,26.04,39.36,20.21,34.32,23.10,36.73,17.33,30.94
2027-01-05T20:20:00Z,15.98,16.63,27.79,17.45,29.33,27.37,40.26,17.38,30.61,26.26,40.06,19.86,33.71,23.42,38.07,17.11,30.47
2027-01-05T20:30:00Z,15.92,16.42,27.18,17.39,28.99,26.86,39.20,17.30,30.70,25.90,39.40,19.95,34.02,22.79,36.38,17.02,31.29
2027-01-05T20:40:00Z,15.85,16.37,27.16,17.23,28.73,26.91,39.44,17.24,29.86,25.98,39.36,19.83,33.34,23.06,37.18,16.97,30.54
2027-01-05T20:50:00Z,15.73,16.32,27.36,17.26,28.75,25.95,37.51,16.84,29.80,25.41,38.56,19.60,33.45,22.79,36.81,17.02,31.11
2027-01-05T21:00:00Z,15.74,16.31,26.90,17.30,29.00,26.26,37.94,17.15,29.47,25.71,39.01,19.82,33.27,22.94,36.91,16.94,30.81
2027-01-05T21:10:00Z,15.65,16.27,26.28,17.21,28.46,26.26,38.30,16.84,29.56,25.30,38.20,19.53,33.07,22.94,37.18,16.64,30.73
2027-01-05T21:20:00Z,15.67,16.30,26.36,17.28,28.15,25.57,36.95,17.04,28.93,25.54,38.78,19.54,33.23,22.86,36.66,16.64,30.77
2027-01-05T21:30:00Z,15.68,16.36,26.39,17.17,27.90,26.14,37.88,16.84,28.48,25.63,38.63,19.69,33.04,23.13,37.54,16.69,30.92
2027-01-05T21:40:00Z,15.79,16.45,26.38,17.21,28.02,25.31,36.03,17.17,29.11,25.85,39.13,19.53,32.95,22.84,36.54,16.77,31.61
2027-01-05T21:50:00Z,15.88,16.57,26.36,17.31,27.57,25.47,36.29,17.21,29.13,25.66,38.39,19.70,32.91,22.46,35.63,16.96,31.54
2027-01-05T22:00:00Z,15.98,16.63,26.60,17.56,28.28,26.02,37.39,17.15,28.70,25.51,38.04,20.00,33.63,23.14,37.13,17.06,30.89
2027-01-05T22:10:00Z,16.21,17.00,26.31,17.62,27.72,26.11,37.39,17.58,29.47,25.88,38.71,20.07,33.24,23.31,37.01,17.10,31.63
2027-01-05T22:20:00Z,16.31,16.74,26.30,17.60,27.41,26.57,38.04,17.58,29.67,25.70,38.18,19.96,32.93,23.14,36.45,17.55,31.45
2027-01-05T22:30:00Z,16.25,16.76,25.80,17.62,27.50,25.97,36.85,17.48,29.01,25.73,38.14,19.95,32.81,23.28,36.92,17.53,32.11
2027-01-05T22:40:00Z,16.23,16.81,26.20,17.47,27.44,26.18,37.36,17.58,29.51,25.70,38.12,19.95,32.84,22.97,35.83,17.15,31.26
2027-01-05T22:50:00Z,16.27,16.73,26.13,17.72,27.40,25.86,36.56,17.57,28.80,25.47,37.66,19.78,32.66,22.88,36.12,17.37,31.51
2027-01-05T23:00:00Z,16.36,16.93,25.79,17.50,26.92,26.02,36.89,17.63,29.23,25.44,37.51,19.89,32.36,23.22,36.66,17.42,30.94
2027-01-05T23:10:00Z,16.23,16.70,25.61,17.67,26.79,25.97,36.85,17.57,28.93,25.43,37.49,19.71,31.90,23.20,36.73,17.35,31.01
2027-01-05T23:20:00Z,16.13,16.90,25.72,17.46,26.44,25.60,36.08,17.24,28.52,25.44,37.72,19.84,32.79,22.96,36.31,17.11,30.56
2027-01-05T23:30:00Z,16.03,16.51,25.64,17.59,27.58,24.73,34.72,17.36,28.42,24.79,36.44,19.84,32.39,22.96,36.24,17.03,30.48
2027-01-05T23:40:00Z,15.91,16.49,25.03,17.21,26.14,24.77,34.72,17.29,27.48,24.32,35.37,19.28,31.04,22.55,35.19,16.97,30.56
2027-01-05T23:50:00Z,15.81,16.44,25.03,17.37,26.84,24.79,34.72,17.02,27.53,24.58,36.18,19.47,31.81,22.68,35.75,16.76,30.36
