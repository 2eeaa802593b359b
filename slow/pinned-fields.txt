1-100 61063f644fe367d8
101-200 37657a2e7bcf22b4
201-300 94f368a8a6f22893
301-400 4078e254395cebf9
401-500 69543eed25d456b3
501-600 252ee8ffd777273b
601-700 82e2f68e7c42231e
701-800 fc914c41a9bf48eb
801-900 b08ed4432f7f1edc
901-1000 d9cfbfa7c67339b1
1001-1100 ea7254eb567c8686
1101-1200 1c63354133b98856
1201-1300 9aa5b21c44e48321
1301-1400 bd7bddf6e97cdd71
1401-1500 7829bb5d46620cfa
1501-1600 7f2525cda773b570
1601-1700 6a3242a9c0da319d
1701-1800 dd4448d05090b39d
1801-1900 17ddee28c0f5cb25
1901-2000 2624153a4396154c
2001-2100 7f2ab2968b9f95a5
2101-2200 f4d7dd80232ab7ba
2201-2300 95bac7a7a9d01f74
2301-2400 0a0e41be4f28744b
2401-2500 2727a4ef77bdaf9e
2501-2600 701a2bdbd29d71aa
2601-2700 f805befd1397114b
2701-2800 62f2b184800b6231
2801-2900 9f44658784d77b2a
2901-3000 3c02df7a11e5d7c4
3001-3100 c1771bcc5bed3425
3101-3200 e58281bf0677d865
3201-3300 f0078c80ac4ba4e5
3301-3400 f2ccd871fee2aabd
3401-3500 4f693ddb01f52535
3501-3600 30efe664654f96b3
3601-3700 2c987382e2f6935f
3701-3800 6502dca14efe499d
3801-3900 106962cdd24011c1
3901-4000 d5931ab53deb0f51
4001-4100 29b5e2b29f13ae6a
4101-4200 a45906605d9e288f
4201-4300 56a8a224df5cc803
4301-4400 edbdd0e2467508b7
4401-4500 4d5a3c12778f7fa0
4501-4600 8d93d49c3b375431
4601-4700 c02886e9a35a43a8
4701-4800 a0f9fdd6b400d2fd
4801-4900 ca1b4b96211c094f
4901-5000 01ee0d0b6e03e3d1
5001-5100 060c2697467ca508
5101-5200 467739355872602e
5201-5300 70029e9e6315ca35
5301-5400 d3da57b5d46d1fa2
5401-5500 8500828d5db26554
5501-5600 a30a5733106d32de
5601-5700 de5bc28fff9f8413
5701-5800 582b1bb811269255
5801-5900 9a0bbeb7caa23a9f
5901-6000 7cb265c789a4e421
6001-6100 4966f0b73259edd3
6101-6200 7e7a38fb496262f4
6201-6300 03bd32a2850d7fb7
6301-6400 6e4227c2ebf7e5d7
6401-6500 d0b406b5d59f32f7
6501-6600 5d627451e8c94ee1
6601-6700 38599e9441b6e616
6701-6800 5e76bc85b01b40d1
6801-6900 75883c9b3087d3a5
6901-7000 d8d6c71a09d8fbf9
7001-7100 ba7c0aecceeba973
7101-7200 372e1c8f3c6ea172
7201-7300 bc07077d3e2bcae9
7301-7400 14a08982ded5d04a
7401-7500 234dae876842f8a3
7501-7600 2dd5af4fbbf9e92f
7601-7700 e3dae13ebb4ab7fa
7701-7800 784b6e143dbc947e
7801-7900 8db2c46e924b5349
7901-8000 555a93c8d3d75b34
8001-8100 fd7ac1ddc54dadcb
8101-8200 d2acbd2ecd8e4872
8201-8300 a48fc74e3eb23231
8301-8400 936d6388f9ba51de
8401-8500 6c8ea41b3e59eb1a
8501-8600 033f4bd534d12fe0
8601-8700 6dd39bdf3c43b849
8701-8800 738bd9f05f2c3efc
8801-8900 f7303b1efeddf218
8901-9000 8bf97328739a3f9e
9001-9100 54311bb9fe94c796
9101-9200 20c37a1eb2e9f931
9201-9300 b1fc5bdd9057772b
9301-9400 00d5ec29422e0dfd
9401-9500 727d6738d45beb7a
9501-9600 9cbdb2b3a1539c04
9601-9700 fbe90c26203ad997
9701-9800 9e7751407345ad35
9801-9900 c78e0df19eb4e997
9901-9999 be9ace2c8852bf73
