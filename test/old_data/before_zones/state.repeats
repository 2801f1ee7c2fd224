*Tãné€,z°vYÚ&ş­šDÀ?ˆ3!6.ûôepÙÁ